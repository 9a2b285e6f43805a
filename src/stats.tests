test share {
  1, 1         => "1 of 1 revision"
  1, 14        => "1 of 14 revisions"
  1200, 140000 => "1,200 of 140,000 revisions"
}
