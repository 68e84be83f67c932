// Scenes in which changes at several schools compete for the teacher.
import tasks
import server/scenarios { Reply, TestClient }
import ./helpers {
  add_school, book, close, lessons_in, listing, put_in_office, put_priorities, put_travel, reopen,
  replace_lesson, sign_up, with_server,
}
import ./samples { alternating, six_days, weekly }
import ./views { LessonView, OwedView }

with scenarios

const periods = "08:00-08:50 09:30-10:20 10:20-11:10"

// A teacher and their schools' ids, in order of priority.
type District { ann: TestClient, alder: Text, birch: Text, cedar: Text }

// Alder has Physics on the 1st and the 3rd, Birch has Music on the 4th, and Cedar has Art on the
// 5th, all in the first period. Every journey takes 20 minutes.
fn District.new(physics_from: Int = 1, art_period: Int = 1) -> District {
  ann = sign_up("ann")
  alder = add_school(ann, "Alder", alternating, "slide", periods: periods)
  birch = add_school(ann, "Birch", six_days, "slide", periods: periods)
  cedar = add_school(ann, "Cedar", weekly, "skip", periods: periods)
  expect put_travel(ann, alder, birch, 20).status() == 200
  expect put_travel(ann, alder, cedar, 20).status() == 200
  expect put_travel(ann, birch, cedar, 20).status() == 200
  expect book(ann, alder, "A", 1, physics_from, physics_from + 3).status() == 201
  expect book(ann, birch, "4", 1, until: 9, title: "Music").status() == 201
  expect book(ann, cedar, "friday", art_period, until: 5, title: "Art").status() == 201
  District { ann, alder, birch, cedar }
}

fn District.rank(self, schools: List<Text>) { expect put_priorities(@ann, schools).status() == 204 }

fn titles(reply: Reply, field: Str) -> Text {
  lessons_in(reply, field).map(it => it.title).join(" ")
}

// The lessons with this title, as `samples.summary` writes them. A clash goes on to say which day
// was wanted, and what it gave way to.
fn District.show(self, title: Str) -> Text {
  all = lessons_in(@ann.get("/lessons"))
  words = all.filter(it => it.title == title).map(lesson => {
    summary = samples.summary([lesson])
    wanted = lesson.owed?.wanted else return summary
    winner = all.first_where(it => it.id == lesson.owed?.gave_way_to) else panic("no winner")
    "{summary}, {winner.title} has {wanted.date.day}"
  })

  words.join(" ")
}

test "a storm at two schools ends the same whichever is first, and reopening undoes it" {
  with_server(() => {
    district = District()
    if each(true, false) {
      close(district.ann, district.alder, 2)
      second = close(district.ann, district.birch, 2)
      expect titles(second, "restored") == "Music" and titles(second, "displaced") == "Art"
    } else {
      for school in [district.birch, district.alder] { close(district.ann, school, 2) }
    }

    expect district.show("Physics") == "1/1 4/1" and district.show("Music") == "5/1"
    expect district.show("Art") == "5/1:clash, Music has 5"

    for school in each([district.alder, district.birch], [district.birch, district.alder]) {
      reopen(district.ann, school, 2)
    }

    expect district.show("Physics") == "1/1 3/1"
    expect district.show("Music") == "4/1" and district.show("Art") == "5/1"
  })
}

test "two secretaries who enter a storm at the same moment both have it saved" {
  with_server(() => {
    district = District()
    (names, schools) = (["sue", "tom"], [district.alder, district.birch])
    offices = names.map(name => sign_up(name))
    for i in 0..2 {
      expect put_in_office(district.ann, schools[i], names[i]).status() == 201
    }

    statuses = simulate(only: [], () => {
      tasks.map_index(2, i => close(offices[i], schools[i], 2).status())
    })

    expect statuses == [200, 200]
    expect district.show("Physics") == "1/1 4/1" and district.show("Music") == "5/1"
    expect district.show("Art") == "5/1:clash, Music has 5"
  })
}

test "when the winner of a clash slides off, the loser takes its period from a lower school" {
  with_server(() => {
    district = District(physics_from: 5, art_period: 2)
    expect put_travel(district.ann, district.birch, district.cedar, 45).status() == 200
    if each(true, false) {
      close(district.ann, district.birch, 2)
      expect district.show("Music") == "4/1:clash, Physics has 5" and district.show("Art") == "5/2"
      close(district.ann, district.alder, 2)
    } else {
      for school in [district.alder, district.birch] { close(district.ann, school, 2) }
    }

    expect district.show("Physics") == "8/1" and district.show("Music") == "5/1"
    expect district.show("Art") == "5/2:clash, Music has 5"
  })
}

// Alder books Art's period while Cedar is closed, and then Cedar reopens.
fn District.book_over_art(self) {
  close(@ann, @cedar, 5)
  expect book(@ann, @alder, "A", 1, 5, 5, title: "Chemistry").status() == 201
  expect @show("Art") == "5/1:closed"
  reopen(@ann, @cedar, 5)
}

test "a school that reopens takes its period back from a lower one" {
  with_server(() => {
    district = District()
    district.rank([district.cedar, district.alder, district.birch])
    district.book_over_art()
    expect district.show("Art") == "5/1" and district.show("Chemistry") == "5/1:clash, Art has 5"
  })
}

test "a school that reopens is told of the clash that now keeps its lesson owed" {
  with_server(() => {
    (district, sue) = (District(), sign_up("sue"))
    expect put_in_office(district.ann, district.cedar, "sue").status() == 201
    district.book_over_art()
    expect district.show("Chemistry") == "5/1"
      and district.show("Art") == "5/1:clash, Chemistry has 5"

    [art] = lessons_in(district.ann.get("/lessons?status=owed")) else panic("one is owed")
    owed = art.owed.map(it => OwedView { ..it, gave_way_to: none })
    expect lessons_in(sue.get("/schools/{district.cedar}/lessons")) == [LessonView { ..art, owed }]
  })
}

test "an owed lesson's reason follows its period, and what it lost stays the same" {
  with_server(() => {
    district = District()
    district.rank([district.cedar, district.alder, district.birch])
    for school in [district.alder, district.birch] { close(district.ann, school, 2) }
    expect district.show("Art") == "5/1" and district.show("Music") == "4/1:clash, Art has 5"
  })
}

test "new priorities don't reopen a clash at the next closure" {
  with_server(() => {
    district = District()
    close(district.ann, district.alder, 2)
    district.rank([district.birch, district.alder, district.cedar])
    reply = close(district.ann, district.cedar, 10)
    expect ["moved", "displaced", "restored"].all(field => listing(reply, field) == "")
    expect district.show("Physics") == "1/1 4/1"
      and district.show("Music") == "4/1:clash, Physics has 4"
  })
}

test "a rebooked lesson keeps its replacement, though it could take its own period" {
  with_server(() => {
    district = District()
    music = close(district.ann, district.alder, 2).text_at("displaced.0.id")
    expect replace_lesson(district.ann, district.birch, music, 4, 2).status() == 200
    close(district.ann, district.birch, 2)
    expect district.show("Music") == "5/2*" and district.show("Art") == "5/1"
    expect listing(district.ann.get("/lessons?status=owed")) == ""
  })
}
