import sim
import tasks
import server/scenarios { kill, start }
import ./scene { admin, with_server }

with scenarios

test "a journal has one cap, however its spaces and its Turkish letters are typed" {
  restarts = each(false, true)
  with_server(() => {
    keeper = admin()
    for at, journal in [
      "Applied Linguistics",
      "Applied  Linguistics",
      "Applied\u{a0}Linguistics",
      "Tıp Dergisi",
      "TIP DERGİSİ",
      "AppliedLinguistics",
    ] {
      expect scene.upload(keeper, "paper {at + 1}", journal: journal).text_at("journal") == journal
      if restarts {
        kill()
        start([])
      }
    }

    drawn = keeper.post("/samples", scene.one_group(size: 6, journal_cap: 1))
    expect scene.article_ids(drawn) == [6, 3, 5]
    expect drawn.int_at("groups.0.shortage.empty_places") == 3
    expect drawn.int_at("groups.0.shortage.over_cap") == 3
    expect drawn.json_at("groups.0.shortage.capped_journals")
      == `[{"journal":"Applied Linguistics","passed_over":2},{"journal":"Tıp Dergisi","passed_over":1}]`
    expect keeper.get("/articles/5").text_at("journal") == "TIP DERGİSİ"
  })
}

// A name as a reader sees it is a list of these.
type Symbol = space | i | accented_i | j | t

table ways_to_type(symbol: Symbol) -> [Str] {
  :space      => [" ", "  ", "\u{a0}", " \u{2003}", "\u{3000}\u{202f} "]
  :i          => ["i", "I", "ı", "İ", "I\u{307}"]
  :accented_i => ["í", "Í", "ı\u{301}", "İ\u{301}"]
  :j          => ["j", "J"]
  :t          => ["t", "T"]
}

type Name = List<Symbol> where it.size <= 6
type Names = List<Name> where it.size <= 3

test "at cap 1, each name gives just one article, however it's typed" (names: Names) {
  set_time_limit(120s)
  with_server(() => {
    keeper = admin()
    var journals = Set<List<List<Symbol>>>(), uploads = 0
    for name in names {
      words = name
        .split_where(symbol => symbol is :space)
        .filter(word => not word.is_empty())
        .map(word => copy word)
      if words.is_empty() { continue }
      journals.add(words)
      for _ in 0..3 {
        uploads += 1
        typed = name.map(symbol => sim.one_of(ways_to_type(symbol))).join("")
        expect scene.upload(keeper, "paper {uploads}", journal: typed).status() == 201
      }
    }

    expect keeper.post("/previews", scene.one_group(size: 9, journal_cap: 1)).int_at("drawn")
      == journals.size
  })
}

test "other labels keep their inner spaces and their Turkish letters apart" {
  with_server(() => {
    keeper = admin()
    for field in ["a b", "a  b", "tıp", "TIP"] { _ = scene.upload(keeper, field, field) }
    expect keeper.get("/corpus").json_at("fields") == `{"a b":1,"a  b":1,"tıp":1,"tip":1}`
  })
}

test "two spellings of a new journal that are uploaded at once make one journal" {
  with_server(() => {
    (keeper, spellings) = (admin(), ["Tıp Dergisi", "TIP  DERGİSİ"])
    statuses = simulate(only: [], () => tasks.map_index(2, n => {
      scene.upload(keeper, "paper {n}", journal: spellings[n]).status()
    }))

    expect statuses == [201, 201]
    expect keeper.post("/previews", scene.one_group(size: 2, journal_cap: 1)).int_at("drawn") == 1
  })
}
