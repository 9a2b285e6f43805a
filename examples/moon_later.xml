<mediawiki xmlns="http://www.mediawiki.org/xml/export-0.11/" version="0.11" xml:lang="en">
  <page>
    <title>Moon</title>
    <ns>0</ns>
    <id>1</id>
    <revision>
      <id>106</id>
      <parentid>105</parentid>
      <timestamp>2024-06-21T10:05:00Z</timestamp>
      <contributor><username>Tycho</username></contributor>
      <comment>it isn't</comment>
      <text bytes="29" xml:space="preserve">The [[Moon]] is made of rock.</text>
    </revision>
    <revision>
      <id>107</id>
      <parentid>106</parentid>
      <timestamp>2024-07-02T23:40:00Z</timestamp>
      <contributor><ip>192.0.2.7</ip></contributor>
      <text deleted="deleted" />
    </revision>
    <revision>
      <id>109</id>
      <parentid>108</parentid>
      <timestamp>2024-07-09T14:20:00Z</timestamp>
      <contributor><username>Selene</username></contributor>
      <comment>comma</comment>
      <text bytes="47" xml:space="preserve">The [[Moon]] is made of rock, and green cheese.</text>
    </revision>
  </page>
</mediawiki>
