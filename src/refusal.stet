// Why a request was refused. The station gets "error" and the case's name.
pub type Refusal =
  | unknown_command
  | bad_arguments  // There are too many or too few, or one is malformed or out of range.
  | id_in_use      // The station has used this id for a different request.
  | unknown_label  // No such label has been issued.
  | has_back       // The item's back already has a label.
  | no_room        // The gap has no more labels that fit in a file name.
  | full           // The server has no disk or memory left, so ask again later with the same id.
  | unavailable    // The request may or may not have been saved, so ask again with the same id.
  | withdrawn      // Every take of that side is withdrawn, so it isn't a page.
  | unknown_album  // The album has never had a label.
  | no_page        // The album has no page with that number.
  | album_clash    // The new album's labels and another's could sort among each other.

pub type Answer = ok(List<Text>) | refused(Refusal)
