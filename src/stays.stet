// Why a run, or another folder that `apart` names, stays where it is.
pub type Stay =
  | pinned
  | expected
  | recent
  | in_use
  | locked
  | special_file
  | mount
  | link_out
  | linked_directly
  | too_large
  | inside_run(Text)
  | not_a_run
  | no_way_found
  | separated_later

pub fn Stay.text(self) -> Text {
  match self {
    :pinned => "it's pinned"
    :expected => "it's expected there"
    :recent => "it was written to recently"
    :in_use => "it's being written to, or has been changed"
    :locked => "a job has locked it"
    :special_file => "it holds a pipe, a socket or a device"
    :mount => "a disk is mounted in it"
    :link_out => "it holds a relative link that leads out of it"
    :linked_directly => "a link leads into it without using its public link"
    :too_large => "it's larger than the copy limit"
    :inside_run(run) => "it leads into {run}"
    :not_a_run => "its folder is renamed or nested"
    :no_way_found => "no safe way to move it was found"
    :separated_later => "the copy limit comes before they're separated"
  }
}
