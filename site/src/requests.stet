// What a message shows of the pull request that it merges.
import ./subject { Subject }

// The breaking mark in a pull request's title. It's `quoted` if the title puts back a change that
// had it, as in `Reapply "feat!: drop v1"`.
pub type TitleMark = unmarked | own | quoted

// `text` ends with the request's number, as a squash's subject does.
pub data Title { text: Text, subject: Subject, mark: TitleMark }

pub type Form =
  // It isn't known for a request's merge. It may be a squash, or the merge of a mere branch.
  | other
  // Its subject gives a request's number, and the log gives no title.
  | untitled
  // The log has the request's commits, so the merge reads as a merge, and the title is kept aside.
  | with_commits(Title)
  // Such a request has been folded, so the merge now reads as the title.
  | folded(Title)
  // The log lacks the commits, as with --first-parent, so the merge reads as the title from the
  // start. A title that's no more than a merge's subject counts as none.
  | without_commits(own_subject: Subject, is_untitled: Bool)

pub data Request {
  form: Form,
  // This is empty unless there's a title, or GitLab's number in a footer or at the subject's end.
  number: Text,
  // It's the merge of a branch such as "develop", and so is taken for a whole release.
  is_from_shared_branch: Bool,
}

// The title of a request whose commits are in the log.
pub fn Request.title(self) -> read Title? {
  match @form {
    :with_commits(title) | :folded(title) => title
    :other | :untitled | :without_commits(_, _) => none
  }
}

pub fn Request.mark(self) -> TitleMark { @title()?.mark else :unmarked }

pub fn Request.is_untitled(self) -> Bool { @form is :untitled | :without_commits(_, true) }
