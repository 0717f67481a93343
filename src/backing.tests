import ./samples { Width, YarnCount }

fn Backing.rows(self, symbols: Str) -> List<Text> {
  List.filled_by(4, number => {
    var back = [u8(0); 7]
    @fill_row(number, symbols, edit back)
    back.utf8_lossy()
  })
}

expect Backing.birdseye.rows("abc") == ["abcabca", "bcabcab", "cabcabc", "abcabca"]
expect Backing.stripes.rows("abc") == ["abcabca", "abcabca", "abcabca", "abcabca"]
expect Backing.checks.rows("ab") == ["aabbaab", "aabbaab", "bbaabba", "bbaabba"]
expect each(Backing.all).rows("a") == ["aaaaaaa", "aaaaaaa", "aaaaaaa", "aaaaaaa"]

test "the pattern runs unbroken across the row" (
  backing: Backing,
  width: Width,
  count: YarnCount,
  y: u16,
) {
  symbols = List.filled_by(count, i => u8('!' + i))
  var back = List.filled(width, u8(0))
  backing.fill_row(y, symbols, edit back)

  expect back == List.filled_by(width, x => {
    turn = match backing {
      :birdseye => x + y
      :stripes => x
      :checks => x / 2 + y / 2
    }

    symbols[turn % count]
  })
}
