import codec
import sha256

expect Factors(95).hundredths[..3] == [300, 475, 630]
expect Factors(90).hundredths[..3] == [231, 389, 533]
expect Factors(95).hundredths[1_000] == 105_361

// At 50, a step from one factor to the next can be less than 1.
expect Factors(50).hundredths[..3] == [70, 168, 268]

test "every factor is what slow/factors.py works out to 50 digits" {
  all = List.filled_by(50, i => Factors(50 + i).hundredths)
  expect codec.hex(sha256.sha256("{all}"))
    == "a066850d0a7f0e1953a0a81b72f359ad1c871867215fcfc42a5395f9613db79f"
}
