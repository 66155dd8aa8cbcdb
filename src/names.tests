import tasks
import test_tabs { css, open_tab }
import server/scenarios { checkpoint, kill, start }
import ./main { play }
import ./people
import ./town { quote, start_thread }
import ./townsfolk { code_for, id_of, join_as, joined, mailed_code, signed_in }

test "a name that would be read as another has its key" {
  imitation = each(
    "ann lee",
    " Ann   Lee\n",
    "Ann\u{a0}Lee",
    "An\u{200b}n Lee\u{3164}",
    "Ann Lee\u{2800}",
    "Ann Le\u{301}e",
    "Ann Iee",
    "\u{ff21}nn Lee",             // a wide A
    "\u{410}nn L\u{435}e",        // a Cyrillic A and e
    "\u{391}\u{39d}\u{39d} LEE",  // Greek capitals
    "Ann Lee #2",
  )
  expect key(imitation) == key("Ann Lee")
}

test "names that read differently have different keys, in any script" {
  different: [Str] = [
    "Ann", "Anne", "Ann B.", "Ann 2", "Анна", "Άννα", "安娜", "آنا", "राम", "रमा", "C# fan", "#1",
    "Anna (Анна)", "Tom王", "Kɔfi", "Əli", "Keʻala", "Nguyễn",
  ]
  expect different.all(is_readable)
  expect Set.of(different.map(key)).size == different.size
}

test "padding makes no difference to any name" (name: Text) {
  expect key(" {name}\u{200d}\t") == key(name)
}

// No table of twins is complete, so this tries every letter of the alphabets that have many.
test "no letter of another alphabet can hide in a Latin word" {
  for code in 0..0x20000 {
    letter = Char.of(code) else continue
    is_foreign =
      unicode.script(letter) is :greek | :cyrillic | :armenian | :cherokee | :coptic | :lisu
    if is_foreign and unicode.is_letter(letter) {
      for name in ["{letter}va", "Ann E{letter}a", "Ev\u{200a}{letter}"] {
        expect not is_readable(name)
      }
    }
  }
}

test "a word may have letters of any one alphabet, with Chinese, Japanese or Korean, but not of two" {
  var samples = Map<unicode.Script, Char>()
  for code in 0..0x20000 {
    letter = Char.of(code) else continue
    is_plain = unicode.is_letter(letter) and unicode.nfkd("{letter}") == "{letter}"
    if is_plain and is_visible(letter) { _ = samples.get_or_insert(unicode.script(letter), letter) }
  }

  exempt: [unicode.Script] = [:common, :han, :hiragana, :katakana, :hangul]
  expect samples.size > 150
  for script, letter in samples {
    for other_script, other in samples {
      is_allowed = script == other_script or exempt.has(script) or exempt.has(other_script)
      expect is_readable("{letter}{other}") == is_allowed
      expect is_readable("Ann {letter}-山\u{301}{other}") == is_allowed
      expect is_readable("{letter} {other}")
    }
  }
}

test "no name has a character that Unicode lists as controlling direction" {
  bounds = unicode.property_ranges("Bidi_Control") else panic("that's a property")
  for range in bounds.chunks(2) {
    for code in range[0]..=range[1] {
      mark = Char.of(code) else panic("a range holds characters")
      for name in ["Zed", "שרה", "مريم", "山田", "7"] {
        expect is_readable(name)
        expect ["{mark}{name}", "{name}{mark}", "{name} {mark} {name}"].all(
          it => not is_readable(it)
        )
      }
    }
  }
}

const name_is_taken = "Someone already has that name, or one that reads the same."
const name_is_unreadable = "Enter a name without hidden characters, or words that mix alphabets."

fn everyones_names() -> List<Text> {
  signed_in("admin").send(Server.people.list()).map(person => person.name).sorted()
}

test "nobody joins under another's name, or one that can't be read" with scenarios {
  play(() => {
    (_, code) = (joined("ann"), code_for("eve"))
    for name in ["ann", "ANN ", "admin"] {
      expect join_as("eve", name, code).contains(name_is_taken)
    }

    for name in ["\u{301}", "\u{202e}nna"] {
      expect join_as("eve", name, code).contains(name_is_unreadable)
    }

    expect everyones_names() == ["Admin", "ann"]
  })
}

fn expect_unreadable(name: Str) {
  earlier = everyones_names()
  expect join_as("eve", name, code_for("eve")).contains(name_is_unreadable)
  expect signed_in("admin").send(Server.people.invite(name, "eva@example.com", :member)) fails e
    and e.message == name_is_unreadable
  expect everyones_names() == earlier
}

test "nobody joins or is invited under a name with a direction mark" with scenarios {
  name = each("\u{200f}y\u{200f}a\u{200f}F", "Zed\u{200e}", "\u{61c}مريم")
  play(() => expect_unreadable(name))
}

test "a name that's written from right to left joins, and is quoted" with scenarios, test_tabs {
  name = each("שרה", "مريم")
  play(() => {
    _ = join_as("eve", name, code_for("eve"))
    eve = signed_in("eve")
    post = quote(eve, start_thread(eve, "Hello"), "Me again.")
    expect eve.open_tab("/threads/{post.thread_id}").texts(css(".byline b, .quote a"))
      == [name, name, "{name} · #1"]
  })
}

test "nobody passes for a member by borrowing one letter" with scenarios {
  (name, imitation) = each(
    ("cy", "\u{3f9}y"),    // a Greek lunate sigma
    ("yan", "\u{4ae}an"),  // a Cyrillic straight U
    ("ava", "a\u{3bd}a"),  // a Greek nu
    ("bo", "b\u{585}"),    // an Armenian oh
    ("meg", "me\u{261}"),  // a phonetic g
  )
  play(() => {
    _ = joined(name)
    _ = join_as("eve", imitation, code_for("eve"))
    expect everyones_names() == ["Admin", name]
  })
}

test "nobody passes for a member by mixing two other alphabets" with scenarios {
  imitation = each(
    "\u{3f9}\u{443}",         // Greek and Cyrillic
    "\u{3dc}\u{430}\u{443}",  // the same
    "\u{430}\u{578}\u{578}",  // Cyrillic and Armenian
  )
  play(() => {
    _ = ["Cy", "Fay", "Ann"].map(name => joined(name))
    expect_unreadable(imitation)
  })
}

test "a name joins if each of its words keeps to one alphabet" with scenarios {
  play(() => {
    newcomers: List<Text> = ["Ольга", "Νίκος", "Արամ", "山田さくら", "Ольга Smith"]
    for i, name in newcomers { _ = join_as("new-{i}", name, code_for("new-{i}")) }
    expect everyones_names() == (newcomers + ["Admin"]).sorted()
  })
}

test "a visitor with no code can't find out which names are taken" with scenarios {
  play(() => {
    _ = joined("ann")
    code: Text? = each(none, some("wrong"))
    expect join_as("eve", "ann", code).body == join_as("eva", "amy", code).body
  })
}

test "someone whose name is taken picks another, with the same code" with scenarios, test_tabs {
  play(() => {
    (_, tab, since) = (joined("ann"), open_tab("/"), checkpoint())
    tab.click("Create an account")
    tab.type("Email", "second@example.com")
    tab.type("Name", "Ann")
    tab.type("Password", "a-password")
    tab.click("Join")
    tab.type("Code", mailed_code("second", since))
    tab.click("Join")
    expect tab.is_visible(name_is_taken)
    tab.type("Name", "Ann B.")
    tab.click("Join")
    expect tab.texts(css(".own-account .wide-only")) == ["Ann B."]
  })
}

test "an invitation needs a free name, and holds it until it's withdrawn" with scenarios {
  play(() => {
    (_, admin) = (joined("ann"), signed_in("admin"))
    expect admin.send(Server.people.invite("Ann", "bo@example.com", :member)) fails e
      and e.message == name_is_taken
    for _ in 0..2 {
      admin.send(Server.people.invite("Bo", "bo@example.com", :member))
    }

    code = code_for("eve")
    expect join_as("eve", "bo", code).contains(name_is_taken)
    admin.send(Server.people.withdraw(id_of(admin, "bo")))
    _ = join_as("eve", "bo", code)
    expect everyones_names() == ["Admin", "ann", "bo"]
  })
}

test "when two people join under one name at once, one of them gets it" with scenarios {
  play(() => {
    logins = ["eve", "eva"]
    codes = logins.map(login => code_for(login))
    simulate(only: [], () => {
      replies = tasks.map_index(2, i => join_as(logins[i], "Eve", codes[i]))
      expect replies.count(it => it.status() == 200) == 1
      expect replies.count(it => it.contains(name_is_taken)) == 1
    })
  })
}

test "a new ADMIN_EMAIL adds an admin with a name of their own" with scenarios {
  play(() => {
    _ = join_as("eve", "admin 2", code_for("eve"))
    kill()
    start(["ADMIN_EMAIL=rescue@example.com"])
    expect everyones_names() == ["Admin", "Admin 3", "admin 2"]
  })
}
