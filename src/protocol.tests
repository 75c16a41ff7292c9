test "each request is for just one role" {
  role = each(Role.all)
  requests: List<(Role, List<Str>)> = [
    (:admin, ["CATEGORY a 0 51 1 0", "CATEGORIES", "REVIEWER a senior 0 -", "RECORD a"]),
    (:admin, ["PRACTICE a en a keep x", "RETIRE a", "AUDIT a a", "STATS", "APPEALS", "PURGE a 0"]),
    (
      :producer,
      ["SUBMIT a en a low x", "STATUS a", "RESULTS", "ACK a senior", "APPEAL a", "FORGET a"],
    ),
    (:reviewer, ["FETCH", "VERDICT a keep", "PASS a", "EXPOSURE"]),
  ]
  for (owner, lines) in requests {
    for line in lines {
      if role == owner { _ = parse(role, line) } else { expect parse(role, line) fails :forbidden }
    }
  }
}

test "numbers and words that are out of range are refused" {
  for line in [
    "CATEGORY a 1000001 51 1 0",
    "CATEGORY a -1 51 1 0",
    "CATEGORY a 99999999999999999999 51 1 0",
    "CATEGORY a 0 101 1 0",
    "CATEGORY a 0 51 0 0",
    "CATEGORY a 0 51 4001 0",
    "CATEGORY a 0 51 1 21",
    "REVIEWER a boss 0 en",
    "REVIEWER a senior 0 en,",
    "RECORD {"a".repeat(65)}",
    "PRACTICE a en a maybe x",
  ] {
    expect parse(:admin, line) fails :bad
  }

  expect parse(:reviewer, "FETCH ") fails :args
  expect parse(:reviewer, "fetch") fails :unknown
}

test "any arguments are parsed or refused, without a panic" (verb: Verb, words: List<List<u8>>) {
  var line = copy verb.name.upper_ascii().bytes
  for word in words { line.extend(concat([" ", word])) }
  _ = parse(verb.role, line) catch reason { expect reason is :args | :bad }
}
