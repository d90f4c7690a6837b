// Reads the single words of a script: times, numbers, shares and lists of names.
import time
import ./tuning { Period, Points, Weight }

pub type Percent = Int where 0 <= it <= 100

// What's wrong with a line, in words for the script's author.
pub data Mistake { message: Text }

pub fn expected(what: Str, word: Str) -> Mistake {
  Mistake { message: "expected {what}, but found '{word}'" }
}

pub fn duration(word: Str) -> Duration {
  value = time.parse_duration(word) else fail expected("a time such as 250ms or 2s", word)
  if value < 0s { fail expected("a time that isn't negative", word) }
  value
}

pub fn period(word: Str) -> Period {
  Period.of(duration(word)) else fail expected("a time above zero", word)
}

// Reads 20ms..80ms, or 20ms for a range of one value.
pub fn duration_range(word: Str) -> (Duration, Duration) {
  (first, last) = word.cut_text("..")
  low = duration(first)
  high = duration(last else first)
  if low > high { fail expected("the shorter time first", word) }
  (low, high)
}

fn digits(word: Str) -> Size? { Size.of(try word.parse_digits(10)) }

pub fn count(word: Str) -> Size { digits(word) else fail expected("a whole number", word) }

pub fn percent(word: Str) -> Percent {
  if word.strip_suffix("%") is some(number) and digits(number) is some(share) and share <= 100 {
    return share
  }

  fail expected("a share from 0% to 100%", word)
}

pub fn weight(word: Str) -> Weight {
  if Points.read(word) is some(points) and Weight.of(points) is some(checked) { return checked }
  fail expected("points from 0 to 1000000, with at most two decimals", word)
}

pub fn name(word: Str) -> Text {
  is_plain = word.bytes.all(byte => byte.is_letter() or byte.is_digit() or byte is '_' | '-')
  if word.is_empty() or not is_plain { fail expected("a name of letters, digits, _ and -", word) }
  word
}

// Reads a list such as ann,n1..n3, which is ann, n1, n2 and n3. The names are passed on one at a
// time, so that a wrong one is refused before a long range has been spelled out.
pub fn each_name(word: Str, handle: fn(Str) fails Mistake) {
  for item in word.split(',') {
    (first, rest) = item.cut_text("..")
    last = rest else {
      handle(name(item))
      continue
    }

    (stem, low) = numbered(name(first)) else fail expected("a range such as n1..n9", item)
    (last_stem, high) = numbered(last) else fail expected("a range such as n1..n9", item)
    if stem != last_stem or low > high { fail expected("a range such as n1..n9", item) }
    for number in low..=high { handle("{stem}{number}") }
  }
}

// Splits n12 into n and 12. It refuses n012, since a range would spell that name differently.
fn numbered(word: Str) -> (Text, Size)? {
  var start = word.size
  while start > 0 and word[start - 1].is_digit() { start -= 1 }
  number = try digits(word[start..])
  if word[start..] != "{number}" { return none }
  (word[..start], number)
}
