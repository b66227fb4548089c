// Why an id's digits add up to the id again.
part of records

// Digit `n` of a word of text, and the number that its first `count` digits make.
spec fn digit_in(word: u64, n: Int) -> Int {
  if 0 <= n < 8 { Int((word >> (8 * n)) & 0xf) } else { 0 }
}

spec fn number_in(word: u64, count: Int) -> Int {
  claim result >= 0

  if count <= 0 { 0 } else { 10 * number_in(word, count - 1) + digit_in(word, count - 1) }
}

// The same for a whole id.
spec fn Digits.digit(self, n: Int) -> Int {
  (first, second, third) = @text()
  digit_in(first, n) + digit_in(second, n - 8) + digit_in(third, n - 16)
}

spec fn Digits.leading(self, count: Int) -> Int {
  claim result >= 0

  if count <= 0 { 0 } else { 10 * @leading(count - 1) + @digit(count - 1) }
}

spec fn Digits.is_decimal(self) -> Bool {
  1 <= @size() <= 19 and every n in 0..Int(@size()) { @digit(n) <= 9 }
}

spec fn without_last(number: Int, digits: Int) -> Int {
  if digits <= 0 { number } else { without_last(number, digits - 1) / 10 }
}

proof fn loaded_digits(text: [u8; 24], start: Int) {
  require 0 <= start <= 16

  claim every n in 0..8 { digit_in(text.load_le64(start), n) == text[start + n] % 16 }
}

proof fn digits_are_kept(words: (u64, u64, u64), size: u64) {
  require 1 <= size <= 19

  spec digits = Digits.new(words, size)
  claim digits.rest < 1 << 14 and digits.size() == size by bits
  claim every n in 0..19 {
    n >= size
      or digits.digit(n)
        == digit_in(words.0, n) + digit_in(words.1, n - 8) + digit_in(words.2, n - 16)
  } by bits
}

proof fn digits_add_up(digits: Digits, id: Int, size: Int, count: Int) {
  require 0 <= count <= size, without_last(id, size) == 0
  require every n in 0..size { digits.digit(n) == without_last(id, size - 1 - n) % 10 }

  claim digits.leading(count) == without_last(id, size - count)

  if count > 0 { digits_add_up(digits, id, size, count - 1) }
}

proof fn words_add_up(digits: Digits, size: Int) {
  require digits.is_decimal(), size == digits.size()

  spec text = digits.text()
  claim every n in 0..min(size, 8) { digit_in(text.0, n) <= 9 }
  claim every n in 0..min(size - 8, 8) { digit_in(text.1, n) <= 9 }
  claim every n in 0..size - 16 { digit_in(text.2, n) <= 9 }
  claim digits.leading(min(size, 8)) == number_in(text.0, min(size, 8))
  claim if size > 8 {
    digits.leading(min(size, 16))
      == digits.leading(8) * powers_of_ten[min(size - 8, 8)] + number_in(text.1, min(size - 8, 8))
  }

  claim if size > 16 {
    digits.leading(size)
      == digits.leading(16) * powers_of_ten[size - 16] + number_in(text.2, size - 16)
  }

  word_adds_on(digits, 0, text.0, min(size, 8))
  if size > 8 { word_adds_on(digits, 8, text.1, min(size - 8, 8)) }
  if size > 16 { word_adds_on(digits, 16, text.2, size - 16) }
}

proof fn word_adds_on(digits: Digits, start: Int, word: u64, count: Int) {
  require 0 <= start, 0 <= count <= 8
  require every n in 0..8 { digit_in(word, n) == digits.digit(start + n) }

  claim digits.leading(start + count)
    == digits.leading(start) * powers_of_ten[count] + number_in(word, count)

  if count > 0 { word_adds_on(digits, start, word, count - 1) }
}

spec fn is_eight_digits(word: u64) -> Bool {
  word & low_halves == word and every n in 0..8 { digit_in(word, n) <= 9 }
}

// This is `number_in(word, 8)`, in a form that a proof by bits can read.
spec fn sum_of_eight(word: u64) -> Int { 10_000 * sum_of_four(word, 0) + sum_of_four(word, 4) }

spec fn sum_of_four(word: u64, n: Int) -> Int {
  100 * (10 * digit_in(word, n) + digit_in(word, n + 1))
    + (10 * digit_in(word, n + 2) + digit_in(word, n + 3))
}

proof fn zeros_add_nothing(word: u64, count: Int, shifted: u64) {
  require 1 <= count <= 8, every n in 0..count { digit_in(word, n) <= 9 }
  require shifted == (word & low_halves) <<% (64 - 8 * count)

  claim is_eight_digits(shifted) and sum_of_eight(shifted) == number_in(word, count)

  prove every n in 0..8 { digit_in(shifted, n) == digit_in(word, n + count - 8) } by bits
  prove sum_of_eight(shifted) == number_in(word, count) by { unfold number_in(word, count) 9 }
}
