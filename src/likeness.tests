fn are_alike(one: Str, other: Str) -> Bool {
  likeness(one.char_list()) == likeness(other.char_list())
}

expect are_alike(
  "Star trek: Voyager/by Paul Ruditis.--New York:Pocket Books,2003.",
  "Star trek : Voyager / by Paul Ruditis. — New York : Pocket Books, 2003.",
)

test "any run of any dashes is one dash, even with spaces in it" {
  dash = each("-‐‑‒–—―−－⸺﹘".char_list())
  run = each("{dash}", " {dash} ", "{dash}{dash}{dash}", "—{dash}", "{dash} -- ")
  expect are_alike("{run}a{run}b{run}", "-a-b-")
}

test "texts aren't alike if they differ in anything but spaces and dashes" {
  other = each(
    "emma: a.-b",
    "Emma; a.-b",
    "Emma：a.-b",
    "Emma: a.b",
    "Emma: a. b",
    "Emma: a-b",
    "Emma: a..-b",
    "Emma: a-.b",
    "Emma: a-.-b",
    "Emma: a._b",
    "Emma: a.-b.",
    "Emma: a.-b-",
    "-Emma: a.-b",
    "Ema: a.-b",
    "Émma: a.-b",
    "Emma: [a].-b",
    "Emma:\u{200b}a.-b",
  )

  expect not are_alike("Emma: a.-b", other)
}
