// Finds the paragraphs of a page that are about one shop, which is the job of the key f.
import ./paper { Notice }
import ./town { Firm }

// How far on a paragraph is from the mark, going round the page. The marked one is furthest.
spec fn steps_to(index: Int, marked: Int, count: Int) -> Int {
  if index > marked { index - marked } else { index + count - marked }
}

pub spec fn is_next_mention(index: Int, notices: [Notice], firm: Firm, marked: Int) -> Bool {
  notices.get(index) is some(:about(subject, _))
    and subject == firm
    and every other, notice in notices {
      if notice is :about(named, _) and named == firm {
        steps_to(index, marked, notices.size) <= steps_to(other, marked, notices.size)
      }
    }
}

fn is_about(notice: Notice, firm: Firm) -> Bool { notice is :about(subject, _) and subject == firm }

// Looks from just after the marked paragraph, and wraps round as far as that paragraph itself.
pub fn next_mention(notices: [Notice], firm: Firm, marked: Size) -> Size? {
  claim match result {
    some(index) => is_next_mention(index, notices, firm, marked)
    none => not any notice in notices { notice is :about(subject, _) and subject == firm }
  }

  for index, notice in notices {
    if index > marked and is_about(notice, firm) { return index }
  }

  notices.find_where(notice => is_about(notice, firm))
}
