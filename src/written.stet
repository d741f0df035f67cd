// For claims: the numbers that someone would read in a text such as "Drying   4:30  45%".
import ./reading { time_text }

// A text with no time in it, such as a dash, counts as 0.
pub spec fn seconds_in(text: [u8]) -> Int {
  colon = text.find(':') else return 0
  60 * number_in(text[..colon]) + number_in(text[colon + 1..min(colon + 3, text.size)])
}

// Returns the number that comes after the time.
pub spec fn percent_in(text: [u8]) -> Int {
  colon = text.find(':') else return 0
  number_in(text[min(colon + 3, text.size)..])
}

pub spec fn number_in(text: [u8]) -> Int { value_of_digits(digits_in(text), 10) }

spec fn digits_in(text: [u8]) -> [u8] { text.filter(byte => '0' <= byte <= '9') }

// It has no digits and no colon.
pub spec fn is_plain(text: [u8]) -> Bool {
  every byte in text { not '0' <= byte <= ':' }
}

pub proof fn plain_text_adds_nothing(before: [u8], text: [u8], after: [u8]) {
  require is_plain(before), is_plain(after)

  claim number_in(before + text + after) == number_in(text)
}

pub proof fn title_changes_nothing(title: [u8], text: [u8]) {
  require is_plain(title)

  claim seconds_in(title + text) == seconds_in(text)
  claim percent_in(title + text) == percent_in(text)

  if text.find(':') is some(colon) { plain_text_adds_nothing(title, text[..colon], []) }
}

pub proof fn number_is_read(number: Size, width: Int) {
  claim number_in(signed_decimal(number)) == number
    and number_in(zero_padded(number, width)) == number

  number_reads_back(number, width)
  filter_all(signed_decimal(number), byte => '0' <= byte <= '9')
}

pub proof fn time_is_read(seconds: Size, after: [u8]) {
  claim seconds_in(time_text(seconds).bytes + after) == seconds
  claim percent_in(time_text(seconds).bytes + after) == number_in(after)

  number_is_read(seconds / 60, 0)
}
