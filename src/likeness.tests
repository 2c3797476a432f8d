test "case, spacing and look-alike letters don't make a new name" {
  disguise = each(
    "ALICE COPE",
    " alice  cope ",
    "AliceCope",
    "Alice\u{a0}Cope",
    "AIice C0pe",
    "Al\u{200d}ice Cope",
    "\u{410}lice \u{421}\u{43e}\u{440}\u{435}",  // Cyrillic
    "\u{391}lice C\u{3bf}pe",                    // Greek
    "\u{ff21}lice Cope",                         // full width
  )
  expect likeness_of(disguise) == likeness_of("Alice Cope")
}

expect likeness_of("Jose\u{301}") == likeness_of("José")

test "names that a reader can tell apart are different" {
  names = [
    "Cora", "Cora B", "Cora 2", "Cara", "Jose", "José", "Вера", "Вика", "山田 太郎", "山田 花子",
  ]
  expect Set.of(names.map(name => likeness_of(name))).size == names.size
}

test has_hidden_characters {
  "\u{202e}aroc"     => true
  "co\u{200b}ra"     => true
  "\u{3164}"         => true
  " Dr Ines Okafor " => false
  "山田\u{3000}太郎" => false
}
