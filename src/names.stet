// Readers know an author only by name, so no two members may have names that read the same.
import text_search
import unicode

// Two names read the same if they have the same key. It ignores case, accents, spacing, invisible
// characters and decorative forms, and takes Greek and Cyrillic letters for the Latin ones that
// they look like.
pub fn key(name: Str) -> Text {
  var letters = ""
  for character in text_search.fold(unicode.nfkd(name)).chars {
    if is_visible(character) { letters.push_char(latin_twin(character)) }
  }

  without_number(letters)
}

// Sets apart those who joined under one name before that was refused. `position` counts from 0.
pub fn numbered(name: Str, position: Int) -> Text {
  if position == 0 { name } else { "{name} #{position + 1}" }
}

fn without_number(name: Str) -> Text {
  (stem, some(number)) = name.cut_last('#') else return name
  if stem.is_empty() or number.parse_digits(10) is none { name } else { stem }
}

// A name that controls the direction of its text can be stored as "nna" and be read as "ann".
pub fn is_readable(name: Str) -> Bool {
  for character in name.chars {
    if is_direction_mark(character) { return false }
  }

  not key(name).is_empty() and not name.split(' ').list().any(mixes_alphabets)
}

fn is_direction_mark(character: Char) -> Bool {
  character is '\u{61c}' | '\u{200e}' | '\u{200f}' | '\u{202a}'..='\u{202e}'
    | '\u{2066}'..='\u{2069}'
}

// Too many letters look like those of another alphabet for `latin_twin` to list them all. Chinese,
// Japanese and Korean are often written next to other letters, so they're allowed.
fn mixes_alphabets(word: Str) -> Bool {
  var alphabets = Set<unicode.Script>()
  both_forms: Text = "{word}{unicode.nfkd(word)}"  // Some letters only have a script in one.
  for character in both_forms.chars {
    script = unicode.script(character)
    if script is not :common | :inherited | :han | :hiragana | :katakana | :hangul {
      _ = alphabets.add(script)
    }
  }

  alphabets.size > 1
}

const blank_braille = '\u{2800}'

fn is_visible(character: Char) -> Bool {
  unicode.is_printable(character)
    and not unicode.is_default_ignorable(character)
    and character != ' '
    and character != blank_braille
}

// Each row has the Cyrillic letters, and then the Greek and phonetic ones. Some are only twins as
// capitals, and a capital I is the twin of an l.
table latin_twin(character: Char) -> Char {
  'а' or 'α' or 'ɑ'        => 'a'
  'в' or 'β'               => 'b'
  'с'                      => 'c'
  'ԁ'                      => 'd'
  'е' or 'ε'               => 'e'
  'ɡ'                      => 'g'
  'н' or 'һ' or 'η'        => 'h'
  'і' or 'ӏ' or 'ι' or 'l' => 'i'
  'ј' or 'ϳ'               => 'j'
  'к' or 'κ'               => 'k'
  'м' or 'μ'               => 'm'
  'ν'                      => 'n'
  'о' or 'ο'               => 'o'
  'р' or 'ρ'               => 'p'
  'ԛ'                      => 'q'
  'ѕ'                      => 's'
  'т' or 'τ'               => 't'
  'ѵ'                      => 'v'
  'ԝ'                      => 'w'
  'х' or 'χ'               => 'x'
  'у' or 'ү' or 'υ'        => 'y'
  'ζ'                      => 'z'
  else                     => character
}
