// Grain is unchecked if the records put it in a bin by the year's last load, and no measurement has
// looked for it since. Only that grain can be missing in harvest, so it's followed from bin to bin.
//
// Where it's mixed with checked grain, the checked grain leaves first: if the unchecked grain had
// vanished, it wasn't there to take. A transfer with no weight may have moved any of it, or none.

// The unchecked grain in one span.
pub data Unchecked {
  // The most of the span's stock that can be unchecked.
  kg: Size = 0,

  // Whether the bin may hold an unknown amount beyond its stock, of each kind of grain.
  has_more_unchecked: Bool = false,
  has_more_checked: Bool = false,
}

// Takes `kg` from a bin whose stock is `stock_kg`, and returns what's unchecked of that.
pub fn Unchecked.take_out(edit self, kg: Size, stock_kg: Int) -> Unchecked {
  // No more unchecked grain leaves than may have been there.
  claim result.kg <= kg and @kg <= old @kg
  claim @has_more_unchecked or result.kg <= old @kg

  // Unchecked grain stays or goes, and is never dropped.
  claim @kg + result.kg >= old @kg

  // Where the stock is all that the bin holds, the checked grain leaves first.
  claim if not @has_more_checked and old @kg <= stock_kg and kg <= stock_kg {
    @kg == min(old @kg, stock_kg - kg) and result.kg == old @kg - @kg
  }

  checked_kg = max(stock_kg - @kg, 0)
  rest_kg = max(kg - checked_kg, 0)
  from_stock_kg = min(rest_kg, @kg)
  if not @has_more_checked { @kg -= from_stock_kg }
  Unchecked { kg: if @has_more_unchecked { rest_kg } else { from_stock_kg } }
}

// What a transfer with no weight may take from a bin whose stock is `stock_kg`.
pub fn Unchecked.unweighed(self, stock_kg: Int) -> Unchecked {
  Unchecked {
    has_more_unchecked: @has_more_unchecked or @kg > 0,
    has_more_checked: @has_more_checked or stock_kg > @kg,
  }
}

pub fn Unchecked.add(edit self, moved: Unchecked) {
  @kg += moved.kg
  if moved.has_more_unchecked { @has_more_unchecked = true }
  if moved.has_more_checked { @has_more_checked = true }
}

// The most that can be gone, if a measurement fell short of the span's stock by `unfound_kg`.
pub fn Unchecked.most_gone_kg(self, unfound_kg: Int) -> Size {
  if @has_more_checked { @kg } else { min(max(unfound_kg, 0), @kg) }
}
