pub const max_money = 100_000_000

// Builders quote in whole pounds, euros or dollars, so there are no fractions to round.
pub type Money = Int where 0 <= it <= max_money, "Enter a whole amount from 0 to 100,000,000."

pub table Currency | code: Str | label: Str {
  pounds           | "GBP"     | "Pounds (£)"
  euros            | "EUR"     | "Euros (€)"
  dollars          | "USD"     | "Dollars ($)"
}

// For the server's refusals. The page writes amounts in its reader's own way.
pub fn Currency.written(self, amount: Int) -> Text {
  sign = match self {
    :pounds => "£"
    :euros => "€"
    :dollars => "$"
  }

  "{sign}{amount.with_commas()}"
}
