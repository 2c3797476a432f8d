// Whether two people's names could be mistaken for each other on a screen.
import unicode
import server/account

// The Latin letter that a Cyrillic or Greek one, or its capital, can pass for. So can l, 1 and 0.
table plain_letter(letter: Char) -> Char {
  'а' or 'α'                      => 'a'
  'в' or 'β'                      => 'b'
  'с'                             => 'c'
  'е' or 'ε'                      => 'e'
  'н' or 'һ' or 'η'               => 'h'
  'і' or 'ι' or 'ı' or 'l' or '1' => 'i'
  'ј'                             => 'j'
  'к' or 'κ'                      => 'k'
  'м' or 'μ'                      => 'm'
  'ν'                             => 'n'
  'о' or 'ο' or '0'               => 'o'
  'р' or 'ρ'                      => 'p'
  'ѕ'                             => 's'
  'т' or 'τ'                      => 't'
  'х' or 'χ'                      => 'x'
  'у' or 'υ'                      => 'y'
  'ζ'                             => 'z'
  else                            => letter
}

// This is the same for names that differ only in case, spacing, styled letters or those above.
pub fn likeness_of(name: Str) -> Text {
  var likeness = ""
  for letter in unicode.name_key(unicode.nfkc(unicode.words(name).join(""))).chars {
    if not unicode.is_default_ignorable(letter) { likeness.push_char(plain_letter(letter)) }
  }

  likeness
}

// A hidden character can change how the rest is drawn, such as by turning "aroc" into "cora".
pub fn has_hidden_characters(name: Str) -> Bool {
  not account.is_visible_name(unicode.words(name).join(" "))
}
