part of tenantfs

// Why a call was refused.
pub type Refusal =
  // The files alone would be over a ceiling, or over the volume's capacity.
  | over_ceiling(Shortfall)
  // The files would fit, but not along with all the room that's guaranteed.
  | breaks_guarantee(Shortfall)
  // A file would have names in two budgets.
  | link_across_budgets
  | guarantee_over_ceiling
  // A handover needs two different budgets, with the same nearest budget around them, or none.
  | not_peers
  // A handover asks for more than the giver's guarantee.
  | more_than_guaranteed
  | into_itself
  | not_found
  | already_exists
  | not_a_directory
  | not_a_file
  | not_empty
  | bad_name
  | file_too_large
  | read_too_large
  | stale_handle

// `at` is the innermost directory whose ceiling is in the way, or none for the volume's capacity.
// `blocks` is how much higher that would have to be, which includes what the directory was already
// over by. One that's further out may be in the way too.
pub data Shortfall { at: Dir?, blocks: Int }

Refusal is Shown {
  fn text(self) -> Text {
    match self {
      :over_ceiling(shortfall) => "there's no room: {describe(shortfall)}"
      :breaks_guarantee(shortfall) => "a guarantee couldn't be kept: {describe(shortfall)}"
      :link_across_budgets => "a file can't have names in two budgets"
      :guarantee_over_ceiling => "a budget's guarantee can't be more than its ceiling"
      :not_peers => "a handover needs two budgets with the same nearest budget around them, or none"
      :more_than_guaranteed => "a budget can't hand over more than its guarantee"
      :into_itself => "a directory can't be moved inside itself"
      :not_found => "nothing has that name"
      :already_exists => "that name is taken"
      :not_a_directory => "that's a file, and not a directory"
      :not_a_file => "that's a directory, and not a file"
      :not_empty => "the directory isn't empty"
      :bad_name => `a name can't be empty, "." or "..", or have a "/"`
      :file_too_large => "a file can't have more than 2^56 bytes"
      :read_too_large => "a read can't return more than 2^30 bytes"
      :stale_handle => "the handle refers to something that has been removed, or to another volume"
    }
  }
}

fn describe(shortfall: Shortfall) -> Text {
  limit = if shortfall.at is none { "the volume" } else { "a directory's ceiling" }
  "{limit} is {shortfall.blocks.with_noun("block", "blocks")} short"
}

fn Volume.refuse_if(self, verdict: Blocked?) {
  if verdict is some(blocked) { fail @refusal_for(blocked) }
}

fn Volume.refusal_for(self, blocked: Blocked) -> Refusal {
  shortfall = Shortfall { at: blocked.at.map(id => @dir_for(id)), blocks: blocked.excess.blocks }
  if blocked.excess.is_promised { :breaks_guarantee(shortfall) } else { :over_ceiling(shortfall) }
}
