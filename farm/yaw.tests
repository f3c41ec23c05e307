test turned {
  10_000, 20_000, 300   => 10_300
  10_000, 0, 300        => 9_700
  10_000, 10_100, 300   => 10_100
  359_900, 20_000, 300  => 200
  100, 340_000, 300     => 359_800
  0, 180_000, 300       => 300
  0, 200_000, 9_000_000 => 200_000
}

expect bearing(millidegrees(-90.0)) == 270_000 and bearing(millidegrees(360.0)) == 0
