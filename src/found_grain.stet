// Grain is found when a bin gives or holds more than its account allows, and no load can have
// brought it. It's never taken for new grain, so the only question is whether it can pass for old.
//
// Harvest begins with the crop's first load of the year, whatever the month.

// Old grain weighs a little more or less each time, so this much can turn up on a known stock.
const max_old_on_known_stock_kg = 5000

// What has been found in one span.
pub data FoundGrain {
  // This passes for old grain.
  old_kg: Size = 0,

  // The part of `old_kg` that was found after one of this year's transfers. If that was given a
  // wrong weight, the same grain is in two bins' accounts.
  doubted_kg: Size = 0,

  // This doesn't pass for old grain, and counts toward withholding the crop's yields.
  unexplained_kg: Size = 0,

  // This turned up before harvest among bins that unweighed transfers mixed, where another bin's
  // loss of its own stock hid it. It stays out of the account, and is reported as stray grain.
  hidden_kg: Size = 0,
}

// All that's added to the span's account.
pub fn FoundGrain.kg(self) -> Int { @old_kg + @unexplained_kg }

// It passes for old grain, unless the bin's stock was known and too much has turned up in all.
pub fn FoundGrain.add_before_harvest(
  edit self,
  kg: Size,
  is_stock_known: Bool,
  is_after_transfer: Bool,
) {
  if is_stock_known and @kg() + kg > max_old_on_known_stock_kg {
    @unexplained_kg = @kg() + kg
    @old_kg = 0
    @doubted_kg = 0
  } else {
    @old_kg += kg
    if is_after_transfer { @doubted_kg += kg }
  }
}

pub fn FoundGrain.add_since_harvest_began(edit self, kg: Size) { @unexplained_kg += kg }
pub fn FoundGrain.add_hidden(edit self, kg: Size) { @hidden_kg += kg }
