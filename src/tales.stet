// Why each herder is in a hurry, and what they tell the others.
import ./line { Herder }
import ./mind { Urgency }

type Pitch = low | middling | high

pub fn reason(herder: Herder, urgency: Urgency) -> Str {
  reasons(herder, if urgency <= 2 { :low } else if urgency <= 4 { :middling } else { :high })
}

// A story goes by the claim alone, so that it gives nothing away. You don't tell one.
pub fn story(herder: Herder, claimed_urgency: Int) -> Str? {
  stories(
    herder,
    if claimed_urgency <= 4 { :low } else if claimed_urgency <= 7 { :middling } else { :high },
  )
}

table reasons(herder: Herder, pitch: Pitch) -> Str {
  :you    | :low      => "nothing but a saddle to mend"
  :you    | :middling => "a long ride before the heat"
  :you    | :high     => "a baby due at home any hour"
  :amina  | :low      => "a game of draughts with her sister"
  :amina  | :middling => "a wedding feast to cook for"
  :amina  | :high     => "a bride to fetch from the next valley"
  :bashir | :low      => "a nap in the shade"
  :bashir | :middling => "a buyer who won't wait long"
  :bashir | :high     => "a debt that falls due at noon"
  :chadia | :low      => "a poem that she wants to finish"
  :chadia | :middling => "good grazing that won't last"
  :chadia | :high     => "a lame calf left alone at camp"
  :daoud  | :low      => "lunch with a cousin"
  :daoud  | :middling => "a load of salt to pack"
  :daoud  | :high     => "a caravan that leaves without him"
}

table stories(herder: Herder, pitch: Pitch) -> Str? {
  :you    | _         => none
  :amina  | :low      => "My family will be wondering where I am."
  :amina  | :middling => "I have forty wedding guests to feed."
  :amina  | :high     => "My only daughter is married within the hour!"
  :bashir | :low      => "The best stalls at the market go early."
  :bashir | :middling => "A rich buyer is asking for me by name."
  :bashir | :high     => "My creditors are one dune behind me!"
  :chadia | :low      => "I don't like the look of that sky."
  :chadia | :middling => "I left the goats with a child of six."
  :chadia | :high     => "A sandstorm is bearing down on my tents!"
  :daoud  | :low      => "My knee is no good once the sun is up."
  :daoud  | :middling => "The salt caravan won't wait for me."
  :daoud  | :high     => "The Sultan himself is waiting for this milk!"
}
