// Tests what `score` prints, first without a FOLD and then with one.
import server/scenarios { run_command }
import ../main { expect_output, expect_refusal, with_tool }

test "score finds a stable sequence's fold" with scenarios {
  expect_output(
    "score {each("HPPH", "hpph")}",
    """
      HPPH is stable: it has one best fold, with 1 contact.

      RUL
      ●4───○3
      :    │
      ●1───○2

      ● sticky (H)   ○ plain (P)   ── bond   ·· contact
      """,
  )
}

test "score draws each of a longer shape's contacts" with scenarios {
  expect_output(
    "score HHPPHPPPPHP",
    """
      HHPPHPPPPHP is stable: it has one best fold, with 3 contacts.

      RRULUULDDL
           ○8───○7
           │    │
           ○9   ○6
           │    │
      ○11──●10··●5───○4
           :    :    │
           ●1───●2───○3

      ● sticky (H)   ○ plain (P)   ── bond   ·· contact
      """,
  )
}

test "score draws six of the folds that tie" with scenarios {
  expect_output(
    "score PPHPH",
    """
      PPHPH isn't stable: 13 folds tie for best, with 0 contacts.

      RRRR                      RRRU                      RRUR
      ○1───○2───●3───○4───●5                   ●5                   ○4───●5
                                               │                    │
                                ○1───○2───●3───○4         ○1───○2───●3

      RRUU                      RRUL                      RURR
                ●5                   ●5───○4                   ●3───○4───●5
                │                         │                    │
                ○4              ○1───○2───●3              ○1───○2
                │
      ○1───○2───●3

      ● sticky (H)   ○ plain (P)   ── bond   ·· contact

      Those are the first 6. Add --all to see the rest.
      """,
  )
}

test "score shows the first few of many tied folds, or all of them" with scenarios {
  with_tool(() => {
    some_folds = run_command("score PPPPP").stdout
    expect some_folds.starts_with("PPPPP isn't stable: 13 folds tie for best, with 0 contacts.\n")
    expect some_folds.ends_with("\nThose are the first 6. Add --all to see the rest.\n")
    expect some_folds.words().filter(word => word.starts_with("R")).size == 6

    all_folds = run_command("score PPPPP --all").stdout
    expect all_folds.words().filter(word => word.starts_with("R")).size == 13
    expect not all_folds.contains("--all")
  })
}

// RULLDL is shown, and RULLDD, which ties with it, isn't.
test "the tied folds that score shows are the first in the listing" with scenarios {
  with_tool(() => {
    names =
      run_command("score HHHHHHP").stdout.words().filter(word => word.starts_with("R")).join(" ")
    expect names == "RRULLU RRULLL RUULDL RULURR RULURU RULLDL"
  })
}

test "a bad sequence is refused" with scenarios {
  expect_refusal(
    "score {each("HPX", "HHHHHHHHHHHHHHH")}",
    2,
    "SEQUENCE has to be 1 to 14 letters, each H (sticky) or P (plain) (see --help)",
  )
}

test "score checks a student's fold, and gives no other away" with scenarios {
  expect_output(
    "score HPPH RRR",
    """
      HPPH has 0 contacts in RRR.
      1 fold beats it, and the best score is 1 contact.

      RRR
      ●1───○2───○3───●4

      ● sticky (H)   ○ plain (P)   ── bond   ·· contact
      """,
  )
}

test "score draws the contacts of a fold that's nearly the best" with scenarios {
  expect_output(
    "score HHPPHPPPPHP RRULLLDDRR",
    """
      HHPPHPPPPHP has 2 contacts in RRULLLDDRR.
      1 fold beats it, and the best score is 3 contacts.

      RRULLLDDRR
      ○7───○6───●5───○4
      │         :    │
      ○8   ●1───●2───○3
      │    :
      ○9───●10──○11

      ● sticky (H)   ○ plain (P)   ── bond   ·· contact
      """,
  )
}

test "score counts the folds that beat one of 14 beads" with scenarios {
  expect_output(
    "score HPHPPHPHHPHHPH RRRRRRRRRULUU",
    """
      HPHPPHPHHPHHPH has 1 contact in RRRRRRRRRULUU.
      23,800 folds beat it, and the best score is 6 contacts.

      RRRRRRRRRULUU
                                              ●14
                                              │
                                              ○13
                                              │
                                              ●12──●11
                                              :    │
      ●1───○2───●3───○4───○5───●6───○7───●8───●9───○10

      ● sticky (H)   ○ plain (P)   ── bond   ·· contact
      """,
  )
}

test "a single bead is stable in its one fold" with scenarios {
  expect_output(
    "score H -",
    """
      H has 0 contacts in -.
      No fold beats it, so H is stable in this shape.

      -
      ●1

      ● sticky (H)   ○ plain (P)   ── bond   ·· contact
      """,
  )
}

test "an unbeaten fold doesn't make a sequence stable if others tie with it" with scenarios {
  expect_output(
    "score HPPP RUL",
    """
      HPPP has 0 contacts in RUL.
      No fold beats it, but 4 folds tie with it, so HPPP isn't stable.

      RUL
      ○4───○3
           │
      ●1───○2

      ● sticky (H)   ○ plain (P)   ── bond   ·· contact
      """,
  )
}

test "one fold that ties is worded in the singular" with scenarios {
  expect_output(
    "score HPPHH RULL",
    """
      HPPHH has 1 contact in RULL.
      No fold beats it, but 1 fold ties with it, so HPPHH isn't stable.

      RULL
      ●5───●4───○3
           :    │
           ●1───○2

      ● sticky (H)   ○ plain (P)   ── bond   ·· contact
      """,
  )
}

test "a fold may tie with just itself run backwards" with scenarios {
  with_tool(() => {
    expect run_command("score HHHPPHPH {each("RURULLD", "RUULDLD")}").stdout.lines()[1]
      == "No fold beats it, but 1 fold ties with it, so HHHPPHPH isn't stable."
  })
}
