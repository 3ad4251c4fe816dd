import ./helpers { through }

test "a section has its site's name, and then each range with its length" {
  runs = [through("2027-12-31", "2027-12-31"), through("2028-01-02", "2030-12-31")]
  expect section("Oak", runs) == """

    site Oak
      free 2027-12-31 (1 night)
      free 2028-01-02 through 2030-12-31 (1,095 nights)

    """
  expect section("Elm", []) == "\nsite Elm\n  no free nights\n"
}
