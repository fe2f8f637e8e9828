// The terms that the board's claims use to compare it with its logs.
part of board

pub spec fn Board.site(self) -> meaning.Site {
  meaning.Site { production: @production, former: @former, paths: @ledger.paths() }
}

// Whether every line of these logs was played or is a problem, and the ledger has just the copies,
// and clears just the cards, that those lines back up.
pub spec fn Board.is_built_from(self, all_logs: [EventLog]) -> Bool {
  opaque

  logs.is_history_of(all_logs, @history)
    and reports_faults(@problems, all_logs)
    and meaning.is_recorded_in(@ledger, @site(), @history)
    and @clears_what_is_backed_up()
}

pub spec fn Board.clears_what_is_backed_up(self) -> Bool {
  every card in @cards {
    @ledger.has_required_copies(card.clips) == meaning.is_backed_up(@site(), card.clips, @history)
  }
}

// Whether the card with this label has the clip, and hasn't been wiped.
spec fn Board.has_on_card(self, label: Text, clip: Clip) -> Bool {
  @latest_cards.get(label) is some(position)
    and position < @cards.size
    and not @cards[position].is_wiped
    and @cards[position].clips.has(clip)
}

// Whether any load of the card, wiped or not, has the clip.
spec fn Board.watches(self, label: Text, clip: Clip) -> Bool {
  any card in @cards { card.label == label and card.clips.has(clip) }
}

spec fn Board.has_cards_of(self, history: [Entry]) -> Bool {
  opaque

  every label: Text {
    every clip: Clip {
      @has_on_card(label, clip) == meaning.is_on_card(label, clip, history)
        and @watches(label, clip) == meaning.was_ever_listed(label, clip, history)
    }
  }
}

spec fn Board.has_cards_after(self, was: Board, event: Event) -> Bool {
  every label: Text {
    every clip: Clip {
      @has_on_card(label, clip)
          == (meaning.lists(event, label, clip)
            or (was.has_on_card(label, clip) and not meaning.wipes(event, label)))
        and @watches(label, clip) == (meaning.lists(event, label, clip) or was.watches(label, clip))
    }
  }
}

// Whether this is a failure or a loss that can't have reached any listed clip's copy.
spec fn is_stray(event: Event, production: Production, all_logs: [EventLog]) -> Bool {
  (event is :failed(_) | :lost(_) and meaning.is_misplaced(production, event))
    or (event is :failed(file) and not catalog.is_listed(all_logs, file.clip))
}

spec fn reports_if_stray(
  problems: ProblemList,
  production: Production,
  all_logs: [EventLog],
  at: (Size, Size),
) -> Bool {
  log = all_logs.get(at.0) else return true
  entry = log.entries.get(at.1) else return true
  not is_stray(entry.event, production, all_logs) or reports(problems, log, entry)
}
