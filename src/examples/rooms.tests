// The compartments that the examples are built from, and a short way to state a plan.
import ../day { Compartment, Parcel }
import ../inventory { Inventory }
import ../layout { Layout }
import ../planner { arrange }
import ../ranking { Ranking }
import ../samples { compartment, day_of }

// Returns where each parcel ends up, in the order given.
pub fn places(compartments: List<Compartment>, parcels: List<Parcel>, max_moves: Int = 10) -> Text {
  inventory = Inventory(day_of(compartments, parcels, max_moves))
  var layout = Layout(inventory)
  arrange(edit layout, Ranking(inventory))
  layout.contents.spots
    .map(spot => match spot.place {
      :desk => "desk"
      :back_room => "back"
      :inside(at) => "{compartments[at].id}"
    })
    .join(" ")
}

pub fn small() -> Compartment { compartment("small", :locker, "30x30x20") }
pub fn large() -> Compartment { compartment("large", :locker, "30x30x60") }
pub fn low() -> Compartment { compartment("low", :locker, "30x30x20", door: 100) }
pub fn shelf() -> Compartment { compartment("shelf", :shelf, "20x30x30") }
pub fn fridge() -> Compartment { compartment("fridge", :fridge, "20x30x30") }
pub fn low_shelf() -> Compartment { Compartment { ..shelf(), door_height: 90 } }
pub fn wide_fridge() -> Compartment { compartment("fridge", :fridge, "40x30x30") }

// One of these fills any of the compartments above, except that the large locker takes three and
// the wide fridge two.
pub const box = "30x30x20"
