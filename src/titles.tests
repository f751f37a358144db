// Tests of changing a sample's title.
import tasks
import server/scenarios { Reply, anonymous, power_loss, start }
import ./scene {
  admin, article_ids, ask_one_group, enlarge, path_of, retitle, sign_up, with_key, with_server,
  with_six_papers,
}

with scenarios

fn shown(id: Str) -> Reply { anonymous().get("/samples/{id}") }

test "a new title is shown at once, and the next version is cited under it" {
  with_six_papers(() => {
    (ann, bob) = (sign_up("ann"), sign_up("bob"))
    (first, bobs) =
      (ask_one_group(ann, 2, "test 3"), ask_one_group(bob, 2, "test 3").text_at("sample"))
    id = first.text_at("sample")
    before = shown(id)
    expect article_ids(first) == [6, 3]

    changed = retitle(ann, id, "Hedging in abstracts")
    expect changed.status() == 200 and changed.int_at("versions.size") == 1
    expect changed.body == before.body.replace("test 3", "Hedging in abstracts")
    expect changed.text_at("versions.0.fingerprint").starts_with("a73e4c26")
    expect shown(id).body == changed.body and shown(bobs).text_at("title") == "test 3"
    expect ann.get("/samples").text_at("samples.0.title") == "Hedging in abstracts"

    second = enlarge(ann, id, 4)
    expect second.int_at("version") == 2 and article_ids(second) == [6, 3, 2, 1]
    expect second.text_at("fingerprint").starts_with("868b1390")
    expect second.text_at("citation").starts_with("Hedging in abstracts. Sample ")
    expect enlarge(bob, bobs, 4).text_at("fingerprint") == second.text_at("fingerprint")
  })
}

test "what was cited stays word for word, through later titles and a restart" {
  with_six_papers(() => {
    ann = sign_up("ann")
    keyed = with_key(ann, "k")
    first = ask_one_group(keyed, 2, "test 3")
    id = first.text_at("sample")
    second = enlarge(ann, id, 3)
    for title in ["Unused", "Hedging"] { expect retitle(ann, id, title).status() == 200 }
    third = enlarge(ann, id, 4)
    expect retitle(ann, id, "test 3").status() == 200
    fourth = enlarge(ann, id, 5)
    expect retitle(ann, id, "Last").status() == 200
    power_loss()
    start([])

    versions = [first, second, third, fourth]
    expect versions.map(it => "{it.text_at("citation").cut('.').0}")
      == ["test 3", "test 3", "Hedging", "test 3"]
    for version in versions {
      expect anonymous().get(path_of(version)).body == version.body
    }

    expect ask_one_group(keyed, 2, "test 3").body == first.body
    expect scene.split_in_two(ann, id).text_at("citation") == fourth.text_at("citation")
  })
}

test "only its owner changes a title, to a good one, and a refusal changes nothing" {
  with_six_papers(() => {
    (ann, bob, _) = (sign_up("ann"), sign_up("bob"), sign_up("cy"))
    expect admin().put("/curators/cy", "").status() == 204
    id = ask_one_group(ann, 2, "test 3").text_at("sample")
    before = retitle(ann, id, "Hedging in abstracts")

    for title in ["X", "Hedging in abstracts"] {
      expect retitle(anonymous(), id, title).status() == 401
      for other in [bob, scene.log_in("cy"), admin()] {
        expect retitle(other, id, title).status() == 403
      }
    }

    expect retitle(ann, "other", "X").status() == 404
    for title in ["", "  ", "a\nb", "x".repeat(1_001)] {
      expect retitle(ann, id, title).status() == 400
    }

    for body in [`{"title":null}`, `{}`, `{"title":"X","seed":"2"}`, `{"title":1}`, ""] {
      expect ann.put("/samples/{id}/title", body).status() == 400
    }

    expect shown(id).body == before.body and before.text_at("title") == "Hedging in abstracts"
  })
}

test "a bad title is refused before the sample is looked up" {
  with_six_papers(() => {
    (ann, bob) = (sign_up("ann"), sign_up("bob"))
    id = ask_one_group(ann, 2).text_at("sample")
    expect scene.refused_name(retitle(bob, id, "")) == "title"
    expect scene.refused_name(retitle(ann, "other", "")) == "title"
    expect retitle(bob, id, "X").status() == 403 and retitle(ann, "other", "X").status() == 404
  })
}

test "a title may be the same as before, or as long as a new sample's, and is shown exactly" {
  with_six_papers(() => {
    ann = sign_up("ann")
    id = ask_one_group(ann, 2, "test 3").text_at("sample")
    _ = enlarge(ann, id, 4)
    for title in ["Hedging in abstracts", "Hedging in abstracts", "é".repeat(1_000), ` "A" `] {
      changed = retitle(ann, id, title)
      expect changed.status() == 200 and changed.body == shown(id).body
      expect changed.text_at("title") == title and changed.int_at("versions.size") == 2
    }
  })
}

test "changing a title doesn't save the whole sample again" {
  with_server(() => {
    ann = sign_up("ann")
    id = scene.ask(ann, 3).text_at("sample")
    writes = scenarios.count_writes_containing("cc-by")  // Its recipe has these terms.
    for title in ["One", "Two", "One"] { expect retitle(ann, id, title).status() == 200 }
    expect writes > 0 and scenarios.count_writes_containing("cc-by") == writes
  })
}

test "a change of title that's sent again doesn't undo a later one" {
  with_six_papers(() => {
    ann = sign_up("ann")
    keyed = with_key(ann, "k")
    id = ask_one_group(ann, 2, "test 3").text_at("sample")
    _ = enlarge(ann, id, 4)
    title = each("One", "test 3")  // The key has to be kept even if nothing else is saved.
    expect retitle(keyed, id, title).text_at("title") == title
    expect retitle(ann, id, "Two").status() == 200

    for _ in 0..2 {
      again = retitle(keyed, id, title)
      expect again.status() == 200 and again.header("x-already-done") == "1"
      expect again.text_at("title") == "Two" and again.body == shown(id).body
      power_loss()
      start([])
    }

    expect retitle(keyed, id, "Three").text_at("error") == "key_reused"
    third = enlarge(ann, id, 5)
    expect third.int_at("version") == 3 and third.text_at("fingerprint").starts_with("41bda846")
    expect third.text_at("citation").starts_with("Two. Sample ")
  })
}

test "a sample with 100 versions can be given the title that another has" {
  with_six_papers(() => {
    bob = sign_up("bob")
    (id, other) = (
      ask_one_group(bob, 2, "test 3").text_at("sample"),
      ask_one_group(bob, 2, "test 3").text_at("sample"),
    )
    expect retitle(bob, other, "Two").status() == 200
    for size in 3..=101 { expect enlarge(bob, id, size).status() == 201 }

    changed = retitle(bob, id, "Two")
    expect changed.status() == 200 and changed.int_at("versions.size") == 100
    expect bob.get("/samples/{id}/versions/100").text_at("citation").starts_with("test 3. Sample ")
  })
}

test "titles, an enlargement and a split at the same time lose nothing, and change no citation" {
  with_six_papers(() => {
    (ann, bob) = (sign_up("ann"), sign_up("bob"))
    first = ask_one_group(ann, 2, "test 3")
    id = first.text_at("sample")
    replies = simulate(only: [], () => tasks.map_index(5, n => match n {
      0 => retitle(ann, id, "One")
      1 => enlarge(ann, id, 4)
      2 => retitle(ann, id, "Two")
      3 => scene.split_in_two(ann, id)
      else => retitle(bob, id, "Bob's")
    }))

    expect replies.map(it => it.status()) == [200, 201, 200, 200, 403]
    expect replies[0].text_at("title") == "One" and replies[2].text_at("title") == "Two"
    expect shown(id).text_at("title") is "One" | "Two"
    for version in [first, replies[1]] {
      now = anonymous().get(path_of(version))
      expect now.text_at("citation") == version.text_at("citation") and now.contains("pilot")
    }
  })
}

test "whatever fails, a title that was acknowledged is kept, and a retry doesn't undo a later one" {
  set_time_limit(120s)
  with_server(() => {
    ann = sign_up("ann")
    keyed = with_key(ann, "k")
    first = ask_one_group(ann, 2, "test 3")
    id = first.text_at("sample")
    tried = simulate(() => retitle(keyed, id, "One"))
    is_saved = shown(id).text_at("title") == "One"
    if tried.end is :status(200) { expect is_saved }

    expect retitle(ann, id, "Two").status() == 200
    expect retitle(keyed, id, "One").text_at("title") == if is_saved { "Two" } else { "One" }
    expect anonymous().get(path_of(first)).body == first.body
  })
}
