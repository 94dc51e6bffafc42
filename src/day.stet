// What the concierge supplies: the compartments, the households and the parcels on one day.
// Lengths are in whole centimeters.
import json { Json }
import time

// Names are printed in lists and notices, where a line break could forge a line, and a space at
// either end would make two names look like one.
pub type Name = Text
  where is_printable(it), "can't be blank, begin or end with a space, or have control characters"

pub type Length = Int where it >= 1
pub type Height = Int where it >= 0
pub type Count = Int where it >= 0
pub type Days = Int where it >= 1
pub type Amount = Decimal(2)
pub type Value = Amount where it >= 0, "can't be negative"

// As text, this is WIDTHxDEPTHxHEIGHT.
pub data Dimensions { width: Length, depth: Length, height: Length }

// A locker holds one household's parcels in a stack. A shelf or a fridge is shared, and its parcels
// stand side by side.
pub type Kind = locker | fridge | shelf

pub data Compartment {
  id: Name,
  kind: Kind,
  size: Dimensions,
  door_height: Height,            // above the floor, of the handle or of an open shelf
  is_out_of_order: Bool = false,  // it's given nothing, and is emptied for the repair
}

pub data Household {
  id: Name,
  reach: Height? = none,  // the highest door that they can use, if they need a low one
}

pub data Parcel {
  id: Name,
  household: Name,
  size: Dimensions,
  arrived: time.Date,
  value: Value = 0,
  is_chilled: Bool = false,
  is_upright: Bool = false,  // marked "this side up"
  location: Name? = none,  // a compartment's id or "back room", or none if it's waiting at the desk
  told: time.Date? = none,  // when a notice last listed it
}

// How many moves the plans for one date have taken so far.
pub data MovesMade { on: time.Date, count: Count }

pub data Day {
  date: time.Date,
  compartments: List<Compartment>,
  households: List<Household>,
  parcels: List<Parcel>,
  max_moves: Count = 10,  // for the whole date, however many plans it has
  back_room_after_days: Days = 7,
  remind_after_days: Days = 3,
  moves_made: MovesMade? = none,
}

pub Day is Json { is_saved = true }

pub Compartment is Json { is_out_of_order as "out_of_order" }

pub Parcel is Json {
  is_chilled as "chilled"
  is_upright as "upright"
}

// An unknown field is refused, since a misspelled "chilled" or "reach" would harm a resident.
pub fn Day.from_json(source: [u8]) -> Day { json.decode_strict<Day>(source) }

pub fn Day.to_json(self) -> Text {
  claim json.means(result, self)

  json.pretty(json.encode(self)) + "\n"
}

// The moves of another date count for nothing.
pub fn Day.earlier_moves(self) -> Count {
  if @moves_made is some(made) and made.on == @date { made.count } else { 0 }
}

fn is_printable(name: Str) -> Bool {
  chars = name.char_list()
  (some(first), some(last)) = (chars.first(), chars.last()) else return false
  not "{first}".is_blank()
    and not "{last}".is_blank()
    and not chars.any(char => char.is_unsafe_to_print())
}

pub Dimensions is Shown {
  fn text(self) -> Text { "{@width}x{@depth}x{@height}" }
}

pub Dimensions is FromText {
  misfit = "must be WIDTHxDEPTHxHEIGHT in whole centimeters, such as 40x30x20"

  fn read(text: Str) -> Dimensions? {
    claim every size: Dimensions {
      if text == "{size}" { result == size }
    } by {
      prove "{size}".bytes.parts('x')
        == [signed_decimal(size.width), signed_decimal(size.depth), signed_decimal(size.height)]
      number_reads_back(size.width, 0)
      number_reads_back(size.depth, 0)
      number_reads_back(size.height, 0)
      int_reads_back(size.width, 0)
      int_reads_back(size.depth, 0)
      int_reads_back(size.height, 0)
    }

    [width, depth, height] = text.split('x').list() else return none
    Dimensions {
      width: try read_length(width),
      depth: try read_length(depth),
      height: try read_length(height),
    }
  }
}

fn read_length(text: Str) -> Length? { Length.of(try text.trim().to_int()) }
