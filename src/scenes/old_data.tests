// Data that earlier releases saved still opens.
import time
import server/scenarios { move_clock, start }
import ../main { with_saved_data }
import ./clients { listed_ids, races_of, script_with, submit, with_idempotency_key }
import ./programs { counter, racing }
import ./replies { gives_back, id_of, is_saved, passed, race_counts, reported_in }

with scenarios

// The data folder that the last release without races left, gzipped and without its spare room. Ann
// had made this API key, submitted the program below with it, and made that her baseline. A scene
// can't check a real password hash, so she doesn't log in.
const before_races = embed "../../test/before_races/"
const before_races_api_key = "key_27fc07ee09355a863a10374d16141cba"

test "what was saved before there were races still works, and has none" {
  source =
    `handler a priority 1 { call write } handler b priority 2 { call write } function write { }`
  with_saved_data(before_races, () => {
    script = script_with(before_races_api_key)
    id = script.get("/baselines/pump").text_at("submission")
    saved = script.get("/submissions/{id}")
    expect saved.int_at("report_count") == 1 and race_counts(saved) == (0, 0) and not passed(saved)
    expect reported_in(script.get("/submissions/{id}/reports")) == ["write"]
    expect races_of(script, saved).body == `{"races":[],"next":null}`

    expect passed(submit(script, source))
    added = submit(script, source + racing(["head"]))
    expect added.int_at("new_report_count") == 0 and race_counts(added) == (1, 1)
  })
}

// The data folder that the last release to save reruns left, made as `before_races` was. This API
// key had submitted `counter()` twice, as commit c1.
const before_reruns = embed "../../test/before_reruns/"
const before_reruns_api_key = "key_7c825e56272d0cf88cbb547e686cadca"

test "of the duplicates that an earlier release saved, a rerun gets the newest that's left" {
  with_saved_data(before_reruns, () => {
    script = script_with(before_reruns_api_key)
    ids = listed_ids(script)
    expect ids.size == 2
    (newer, older) = (script.get("/submissions/{ids[0]}"), script.get("/submissions/{ids[1]}"))
    expect newer.text_at("submitted_at") > older.text_at("submitted_at")

    expect gives_back(submit(script, counter(), commit: "c1"), newer) and listed_ids(script) == ids
    expect script.delete("/submissions/{id_of(newer)}").status() == 204
    expect gives_back(submit(script, counter(), commit: "c1"), older)
  })
}

// The data folder that the last release to store a submission's reply left, made as `before_races`
// was. This API key had made `counter()` the baseline as commit c0, and then passed it as commit
// c1, with the idempotency key c1.
const stored_reply = embed "../../test/stored_reply/"
const stored_reply_api_key = "key_45ea09332c2f204c744e218e1d48acd6"

test "a reply that an earlier release stored for an idempotency key isn't sent again" {
  with_saved_data(stored_reply, autostart: false, () => {
    // A reply is only stored for a day.
    an_hour_later = time.parse("2027-01-07T20:00:00Z") else panic("that's a time")
    move_clock(an_hour_later - Clock.now())
    start([])
    script = script_with(stored_reply_api_key)
    expect script.delete("/baselines/pump").status() == 204
    again = submit(with_idempotency_key(script, "c1"), counter(), commit: "c1")
    expect is_saved(again) and not passed(again)
  })
}
