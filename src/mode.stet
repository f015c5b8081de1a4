// The two games. Each Audience has its game's `mode`, and whatever differs between them asks that.
//
//                             ordinary                   hard
//   The child's remarks       hers, translated exactly   the ambassador's, shuffled in
//   `Audience.tallies`        empty                      one for each day so far
//   A pair for an opinion     has one of her remarks     needn't, since the tallies settle it
//   A reply's verb            any of the right tone      one of the day's own
//
// `harden`, in puzzle.stet, makes the hard game from the ordinary one. The last two rows are up to
// `isolates`, in evidence.stet, and `Audience.allows`.
pub type Mode = ordinary | hard
