// The standard units that may be ordinary prose, and the words that show when they aren't.

import ../reading/prose { words }
import ./unit_table { Ambiguity }

const of_length = Ambiguity {
  cues_before: words("length width height depth thickness diameter radius altitude elevation")
    + words("rainfall snowfall wingspan waist measures measuring stands"),
  cues_after: words("long wide tall high deep thick across apart away")
    + words("longer wider taller deeper thicker shorter"),
  things: words("screen monitor display pipe nail bolt wheel blade cable rope pole ladder wall")
    + words("board pan skillet baking photo sheet tile"),
}

pub const inch_marks: List<Text> = ["\"", "”", "''", "’’", "′′"]

pub const inch = Ambiguity {
  ..of_length,
  words: ["in"] + inch_marks,
  suffixes: inch_marks,
  cues_after: of_length.cues_after + words("of"),
}

pub const foot = Ambiguity { ..of_length, words: ["'", "’"], suffixes: ["'", "’"] }

// "5m" is often five million, or five minutes.
pub const meter = Ambiguity {
  ..of_length,
  suffixes: ["m"],
  against: words("people users dollars pounds euros"),
}

const weighing = words("weigh weighs weighed weighing weight mass")

pub const pound = Ambiguity {
  words: ["pound", "pounds"],
  suffixes: ["pound", "pounds"],
  cues_before: weighing + words("lift lifts lifted lifting"),
  cues_after: words("of heavier lighter overweight underweight"),
  things: words("bag sack box weight dumbbell baby turkey roast"),
  against: words("cost costs pay pays paid spend spent owe owes owed earn earned worth price")
    + words("note notes coin fine fee bill money cash debt credit tax savings sterling voucher")
    + words("deal ticket bet budget contract loan prize profit investment salary funding grant"),
}

// "1st" and "21st" are ordinals.
pub const stone = Ambiguity {
  words: ["st", "stone"],
  suffixes: ["st", "stone"],
  cues_before: weighing,
  cues_after: words("heavier lighter overweight underweight"),
  against: words("ring on century place"),
}

pub const degree = Ambiguity {
  words: ["C", "F"],
  suffixes: ["C", "F"],
  cues_before: words("temperature temperatures temp oven bake roast preheat heat highs lows fever"),
  cues_after: words("warmer cooler colder hotter"),
  things: words("oven fever"),
  against: words("seat gate apartment flat")
    + words("flour sugar milk water oil broth stock cream rice butter juice"),
}
