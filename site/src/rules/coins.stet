// The coins that pay a price exactly. A copier's slot takes nothing smaller than ten yen.

pub data Coins { of_500: Int, of_100: Int, of_50: Int, of_10: Int }

pub fn coins_for(yen: Int) -> Coins {
  require yen >= 0 and yen % 10 == 0
  claim 500 * result.of_500 + 100 * result.of_100 + 50 * result.of_50 + 10 * result.of_10 == yen
  claim 0 <= result.of_500 and 0 <= result.of_100 < 5
  claim 0 <= result.of_50 < 2 and 0 <= result.of_10 < 5

  Coins { of_500: yen / 500, of_100: yen % 500 / 100, of_50: yen % 100 / 50, of_10: yen % 50 / 10 }
}

expect coins_for(1780) == Coins { of_500: 3, of_100: 2, of_50: 1, of_10: 3 }
