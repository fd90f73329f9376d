// Rewrites and copies pages an eighth at a time, which is what eight vector registers hold.
import ./memory { Page, Slot, stirred, words_per_page }

pub spec fn stirred_by_all(word: u64, salts: [u64], slot: Slot) -> u64 {
  last = salts.last() else return word
  stirred(stirred_by_all(word, salts[..salts.size - 1], slot), last, u64(slot))
}

// Takes an eighth of a page through all the salts, while it stays in eight vector registers.
pub inline fn stir_eighth(edit words: Page, eighth: Size, salts: [u64]) {
  require eighth < 8
  claim every slot in 0..words_per_page {
    before = (old words)[slot]
    words[slot] == if slot / 64 == eighth { stirred_by_all(before, salts, slot) } else { before }
  }

  first = eighth * 64
  var rows = load_eighth(words, eighth)
  for at, salt in salts {
    invariant every i in 0..8 {
      every k in 0..8 {
        rows[i][k] == stirred_by_all(words[first + i * 8 + k], salts[..at], first + i * 8 + k)
      }
    }

    stir_rows(edit rows, first, salt)
  }

  store_eighth(edit words, eighth, rows)
}

type Rows = [[u64; 8]; 8]

inline fn load_eighth(words: Page, eighth: Size) -> Rows {
  require eighth < 8
  claim every i in 0..8 {
    every k in 0..8 { result[i][k] == words[eighth * 64 + i * 8 + k] }
  }

  var rows = [[u64(0); 8]; 8]
  for i in 0..8 {
    for k in 0..8 { rows[i][k] = words[eighth * 64 + i * 8 + k] }
  }

  rows
}

inline fn stir_rows(edit rows: Rows, first: Slot, salt: u64) {
  claim every i in 0..8 {
    every k in 0..8 {
      rows[i][k] == stirred((old rows)[i][k], salt, u64(first + i * 8 + k))
    }
  }

  shifted = salt +% u64(first)
  for i in 0..8 {
    for k in 0..8 { rows[i][k] = stirred(rows[i][k], shifted, u64(i * 8 + k)) }
  }
}

inline fn store_eighth(edit words: Page, eighth: Size, rows: Rows) {
  require eighth < 8
  claim every slot in 0..words_per_page {
    words[slot]
      == if slot / 64 == eighth { rows[slot / 8 % 8][slot % 8] } else { (old words)[slot] }
  }

  for i in 0..8 {
    for k in 0..8 { words[eighth * 64 + i * 8 + k] = rows[i][k] }
  }
}

// An assignment would call a routine whose vectors are half as wide.
pub inline fn copy_page(from: Page, edit to: Page) {
  claim to == from

  for eighth in 0..8 { store_eighth(edit to, eighth, load_eighth(from, eighth)) }
}
