// A camp that the tests share.
import ./line { Camp, Order }
import ./well { Well }

// In `by_name` order, the herders finish after 11, 59, 67, 115 and 147 minutes.
pub const camp = Camp { well: Well { capacity: 400, flow: 10 }, camels: [5, 18, 2, 12, 8] }
pub const by_name: Order = [:you, :amina, :bashir, :chadia, :daoud]
