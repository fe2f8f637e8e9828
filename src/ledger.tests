const content = Content { size: 100, fingerprint: "aa" }
const clip = Clip { id: "c1", name: "C0001.mov", content }
const raid = Place { drive: 0, folder: "/raid/" }
const edit_room = Place { drive: 0, folder: "/edit/" }
const s1 = Place { drive: 1, folder: "/s1/" }
const tape = Place { drive: 2, folder: "/tape/" }

fn Ledger.tell(edit self, place: Place, report: Report) {
  @record(clip.id, place, report, Moment.epoch(), :job)
}

fn verified_in(places: [Place]) -> Ledger {
  var ledger = Ledger.new(2, 3)
  for place in places { ledger.tell(place, :checked(content)) }
  ledger
}

test "two folders on one drive are one copy" {
  expect not verified_in([raid, edit_room]).is_cleared([clip])
  expect verified_in([raid, s1]).is_cleared([clip])
}

test "a card needs clips, and needs every one of them" {
  expect not verified_in([raid, s1]).is_cleared([])
  expect not verified_in([raid, s1]).is_cleared([clip, Clip { ..clip, id: "c2" }])
}

test "a clip with the same name, but another identity, size or fingerprint, has no copies" {
  namesake = each(
    Clip { ..clip, id: "c2" },
    Clip { ..clip, content: Content { ..content, size: 101 } },
    Clip { ..clip, content: Content { ..content, fingerprint: "ab" } },
  )
  expect verified_in([raid, s1]).verified_copies(namesake) == 0
}

test "a failure, a mismatch or an overwrite withdraws only a clearance that depended on it" {
  report = each(Report.failed, Report.checked(Content { ..content, size: 99 }), Report.copied)
  var ledger = verified_in([raid, s1, tape])
  ledger.tell(tape, report)
  expect ledger.is_cleared([clip])
  ledger.tell(s1, report)
  expect not ledger.is_cleared([clip])
}

test "a bad copy has to be written again before a check counts" {
  var ledger = verified_in([raid])
  ledger.tell(s1, each(Report.failed, Report.checked(Content { ..content, size: 1 })))
  ledger.tell(s1, :checked(content))
  expect ledger.stage(clip, s1) is :bad
  ledger.tell(s1, :copied)
  expect ledger.stage(clip, s1) is :unchecked
  ledger.tell(s1, :checked(content))
  expect ledger.is_cleared([clip])
}

test "a drive that was lost only counts when it's been found and then checked" {
  var ledger = verified_in([raid, s1])
  ledger.mark_lost(1)
  expect not ledger.is_cleared([clip])
  ledger.tell(s1, :checked(content))
  ledger.mark_found(1)
  expect ledger.stage(clip, s1) is :unchecked
  ledger.tell(s1, :checked(content))
  expect ledger.is_cleared([clip])
}

test "a drive is shown by its best copy" {
  var ledger = verified_in([edit_room])
  ledger.tell(raid, :failed)
  expect ledger.stage_on_drive(clip, 0) is :verified and ledger.stage_on_drive(clip, 1) is :missing
}
