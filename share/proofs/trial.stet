// Lemmas for trial.stet.
part of trial

// Leaving out the changes about one thing leaves that as it was, and affects nothing else.
proof fn leaving_out(changes: [Change], subject: Subject, kept: [Change]) {
  require kept == changes.filter(other => other.subject() != subject)
  claim every id: Text {
    every was: model.CourseDetails {
      course_after(kept, id, was)
        == if subject == :course(id) { was } else { course_after(changes, id, was) }
    }
  }

  claim every id: Text {
    every was: model.PartyDetails {
      party_after(kept, id, was)
        == if subject == :party(id) { was } else { party_after(changes, id, was) }
    }
  }

  claim every was: WashingMinutes {
    washing_after(kept, was) == if subject == :washing { was } else { washing_after(changes, was) }
  }

  claim every was: Allowance {
    allowance_after(kept, was)
      == if subject == :allowance { was } else { allowance_after(changes, was) }
  }

  if changes.size > 0 {
    earlier = changes[..changes.size - 1]
    leaving_out(earlier, subject, earlier.filter(other => other.subject() != subject))
  }
}
