// The mornings that the tests share.
import ./line { Camp, Order }
import ./mind { Mind }
import ./morning { Morning }
import ./well { Well }

// In `by_name` order, the herders finish after 11, 59, 67, 115 and 147 minutes.
pub const camp = Camp { well: Well { capacity: 400, flow: 10 }, camels: [5, 18, 2, 12, 8] }
pub const by_name: Order = [:you, :amina, :bashir, :chadia, :daoud]

pub const sample_morning = Morning {
  camp,
  order: by_name,
  minds: [
    Mind { urgency: 3, bluff: 1 },
    Mind { urgency: 2, bluff: 3 },
    Mind { urgency: 5, bluff: 1 },
    Mind { urgency: 1, bluff: 4 },
    Mind { urgency: 6, bluff: 2 },
  ],
}

// With two camels behind your eighteen, Amina offers to pass you as soon as she may speak.
pub const blocking_amina = Morning {
  ..sample_morning,
  camp: Camp { ..camp, camels: [18, 2, 5, 12, 8] },
}
