// The pages of a submission's reports and races.
import gzip
import server/scenarios { kill, start }
import ../main { with_server }
import ./clients { new_script, races_of, sign_up, submit }
import ./programs { counter, logger, sharing }
import ./replies { id_of, reported_in }

with scenarios

test "a submission's reports have a path from each handler, even after a crash" {
  with_server(() => {
    ann = sign_up("ann")
    id = id_of(submit(ann, sharing(["log"])))
    kill()
    start([])
    expect ann.get("/submissions/{id}/reports").body
      == [
        `{"reports":[{"function":"log","line":3,"is_new":true,`,
        `"preempted":{"handler":"timer","priority":1,"path":[{"call":"log","line":1}]},`,
        `"preempting":{"handler":"uart","priority":2,"path":[{"call":"log","line":2}]}}],`,
        `"next":null}`,
      ].join("")
    expect sign_up("bo").get("/submissions/{id}/reports").status() == 404
  })
}

test "a page of reports starts at the routine that `from` counts to" {
  with_server(() => {
    ann = sign_up("ann")
    path = "/submissions/{id_of(submit(ann, logger))}/reports"
    pages = [2, 3, 4].map(from => ann.get("{path}?from={from}"))
    expect pages.map(reported_in) == [["log", "put"], ["put"], []]
    expect pages.all(page => page.json_at("next") == "null")
    expect ann.get("{path}?from=-1").status() == 400
  })
}

test "long reports are compressed for a client that accepts it" {
  with_server(() => {
    ann = sign_up("ann")
    id = id_of(submit(ann, sharing(List.filled_by(200, n => "f{n}"))))
    plain = ann.get("/submissions/{id}/reports")
    expect plain.int_at("reports.size") == 200

    packed = ann.with_header("accept-encoding", "gzip").get("/submissions/{id}/reports")
    expect packed.header("content-encoding") == "gzip"
    expect packed.bytes().size < plain.bytes().size / 10
    expect gzip.decompress(packed.bytes(), max_output: 1 << 20) == plain.bytes()
  })
}

test "a race has a path to each of its accesses, for its owner and their keys alone" {
  with_server(() => {
    ann = sign_up("ann")
    submission = submit(ann, counter(uart: each("read count", "mask read count unmask")))
    expected = [
      `{"races":[{"variable":"count","is_new":true,`,
      `"preempted":{"handler":"timer","priority":1,"path":[{"call":"tick","line":2}],`,
      `"inside":"tick","access":"write","line":4},`,
      `"preempting":{"handler":"uart","priority":2,"path":[],`,
      `"inside":"uart","access":"read","line":3}}],"next":null}`,
    ].join("")

    expect races_of(ann, submission).body == expected
    expect races_of(new_script(ann), submission).body == expected
    expect races_of(sign_up("bo"), submission).status() == 404
  })
}

test "a long list of races is compressed for a client that accepts it" {
  with_server(() => {
    ann = sign_up("ann")
    handlers = List.filled_by(201, n => "handler h{n} priority {n} \{ write x }")
    submission = submit(ann, "variable x " + handlers.join("\n"))
    plain = races_of(ann, submission)
    expect plain.int_at("races.size") == 200

    packed = races_of(ann.with_header("accept-encoding", "gzip"), submission)
    expect packed.header("content-encoding") == "gzip"
    expect gzip.decompress(packed.bytes(), max_output: 1 << 20) == plain.bytes()
  })
}
