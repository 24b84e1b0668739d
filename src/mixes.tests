expect "{Mix.even(7, :beginner, :expert)}" == "2,2,1,1,1"
expect "{Mix.even(2, :easy, :hard)}" == "0,1,1,0,0"

test "a mix is read back as it's written" (mix: Mix) { expect Mix.read("{mix}") == mix }

test "only five whole numbers are a mix" {
  text = each(
    "",
    "1,2,3,4",
    "1,2,3,4,5,6",
    "1,2,3,4,",
    "1,2,3,4,5,",
    "1,2,-3,4,5",
    "1,2,3.0,4,5",
    "1, 2,3,4,5",
    "a,b,c,d,e",
    "9223372036854775808,0,0,0,0",
  )
  expect Mix.read(text) is none
}
