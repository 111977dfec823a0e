// What the performer tells the editor besides the notes.

import ./score { Score }
import ./tala { Mismatch, Notice, announce_all, report_all }
import ./words { Words, say_all }

pub data Remarks {
  words: List<Words> = [],
  notices: List<Notice> = [],
  mismatches: List<Mismatch> = [],
}

// The remarks of many calls, end to end. It's for claims, so its lists have no limit.
pub spec data RemarkLog { words: [Words] = [], notices: [Notice] = [], mismatches: [Mismatch] = [] }

pub spec fn RemarkLog.plus(self, more: Remarks) -> RemarkLog {
  RemarkLog {
    words: @words + more.words,
    notices: @notices + more.notices,
    mismatches: @mismatches + more.mismatches,
  }
}

// Whether it has the score's words, a notice for each tala that began, and a mismatch for each
// wrong mark, and nothing else.
pub spec fn RemarkLog.is_all_of(self, score: Score) -> Bool {
  say_all(@words, score.words)
    and announce_all(@notices, score.notices)
    and report_all(@mismatches, score.wrong_marks)
}
