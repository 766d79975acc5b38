import ../timeline { Timeline }

test "the failed monsoon leaves no line between those of the years on either side" {
  heights = flood_lines(Timeline(7, 6900).marks).map(line => line.y)
  expect heights.size == 18 and heights[16..] == [22.1, 9.364] and not heights.has(10.754)
}
