<mediawiki xmlns="http://www.mediawiki.org/xml/export-0.11/" version="0.11" xml:lang="en">
  <page>
    <title>Moon</title>
    <ns>0</ns>
    <id>1</id>
    <revision>
      <id>101</id>
      <timestamp>2024-03-01T09:00:00Z</timestamp>
      <contributor><username>Selene</username></contributor>
      <comment>new article</comment>
      <text bytes="25" xml:space="preserve">The Moon is made of rock.</text>
    </revision>
    <revision>
      <id>102</id>
      <parentid>101</parentid>
      <timestamp>2024-03-04T22:15:00Z</timestamp>
      <contributor><ip>192.0.2.7</ip></contributor>
      <comment>fixed typo</comment>
      <text bytes="33" xml:space="preserve">The Moon is made of green cheese.</text>
    </revision>
    <revision>
      <id>103</id>
      <parentid>102</parentid>
      <timestamp>2024-03-05T08:30:00Z</timestamp>
      <contributor><username>Tycho</username></contributor>
      <comment>link</comment>
      <text bytes="37" xml:space="preserve">The [[Moon]] is made of green cheese.</text>
    </revision>
    <revision>
      <id>104</id>
      <parentid>103</parentid>
      <timestamp>2024-04-11T17:02:00Z</timestamp>
      <contributor><username>Selene</username></contributor>
      <comment>unsourced</comment>
      <text bytes="29" xml:space="preserve">The [[Moon]] is made of rock.</text>
    </revision>
    <revision>
      <id>105</id>
      <parentid>104</parentid>
      <timestamp>2024-06-20T01:47:00Z</timestamp>
      <contributor><ip>192.0.2.7</ip></contributor>
      <comment>it's true</comment>
      <text bytes="46" xml:space="preserve">The [[Moon]] is made of rock and green cheese.</text>
    </revision>
  </page>
</mediawiki>
