// Tests what `mutate` prints.
import server/scenarios
import ../main { expect_output }

test "mutate lists each change, and draws the new shapes" with scenarios {
  expect_output(
    "mutate HHPPHPPPPHP",
    """
      HHPPHPPPPHP is stable: it has one best fold, with 3 contacts.

      Bead  Change  Mutant       Contacts  Best folds  Effect
         1  H → P   PHPPHPPPPHP         2          10  loses stability
         2  H → P   HPPPHPPPPHP         2           3  loses stability
         3  P → H   HHHPHPPPPHP         3           1  keeps the shape
         4  P → H   HHPHHPPPPHP         3           3  loses stability
         5  H → P   HHPPPPPPPHP         1         109  loses stability
         6  P → H   HHPPHHPPPHP         3           9  loses stability
         7  P → H   HHPPHPHPPHP         4           1  changes the shape
         8  P → H   HHPPHPPHPHP         4           2  loses stability
         9  P → H   HHPPHPPPHHP         3           5  loses stability
        10  H → P   HHPPHPPPPPP         1         621  loses stability
        11  P → H   HHPPHPPPPHH         3           5  loses stability

      Of 11 changes: 1 keeps the shape, 1 changes the shape, 9 lose stability.

      Original             Bead 7 changed
      HHPPHPPPPHP          HHPPHPHPPHP
      RRULUULDDL           RURDDLDLUL
           ○8───○7                   ○3───○4
           │    │                    │    │
           ○9   ○6              ●1───●2···●5
           │    │               :    :    │
      ○11──●10··●5───○4    ○11──●10··●7───○6
           :    :    │          │    │
           ●1───●2───○3         ○9───○8

      ● sticky (H)   ○ plain (P)   ── bond   ·· contact
      """,
  )
}

test "mutate tries each of 14 beads" with scenarios {
  expect_output(
    "mutate PHPPHHPHPPPPHP",
    """
      PHPPHHPHPPPPHP is stable: it has one best fold, with 4 contacts.

      Bead  Change  Mutant          Contacts  Best folds  Effect
         1  P → H   HHPPHHPHPPPPHP         4          31  loses stability
         2  H → P   PPPPHHPHPPPPHP         2         483  loses stability
         3  P → H   PHHPHHPHPPPPHP         4           5  loses stability
         4  P → H   PHPHHHPHPPPPHP         4           3  loses stability
         5  H → P   PHPPPHPHPPPPHP         2         240  loses stability
         6  H → P   PHPPHPPHPPPPHP         4           1  keeps the shape
         7  P → H   PHPPHHHHPPPPHP         4           3  loses stability
         8  H → P   PHPPHHPPPPPPHP         3           8  loses stability
         9  P → H   PHPPHHPHHPPPHP         4           8  loses stability
        10  P → H   PHPPHHPHPHPPHP         4           5  loses stability
        11  P → H   PHPPHHPHPPHPHP         5           1  changes the shape
        12  P → H   PHPPHHPHPPPHHP         4           1  keeps the shape
        13  H → P   PHPPHHPHPPPPPP         2         983  loses stability
        14  P → H   PHPPHHPHPPPPHH         4           9  loses stability

      Of 14 changes: 2 keep the shape, 1 changes the shape, 11 lose stability.

      Original             Bead 11 changed
      PHPPHHPHPPPPHP       PHPPHHPHPPHPHP
      RURDRDLDDLUUL        RURDDRDDLULUL
           ○3───○4              ○3───○4
           │    │               │    │
      ○1───●2···●5───●6    ○1───●2···●5
           :    :    │          :    │
      ○14──●13··●8───○7    ○14──●13··●6───○7
           │    │               │    :    │
           ○12  ○9              ○12──●11··●8
           │    │                    │    │
           ○11──○10                  ○10──○9

      ● sticky (H)   ○ plain (P)   ── bond   ·· contact
      """,
  )
}

test "mutate says which change makes a sequence stable, and draws its shape" with scenarios {
  expect_output(
    "mutate HPPP",
    """
      HPPP isn't stable: 5 folds tie for best, with 0 contacts.

      Bead  Change  Mutant  Contacts  Best folds  Effect
         1  H → P   PPPP           0           5  stays unstable
         2  P → H   HHPP           0           5  stays unstable
         3  P → H   HPHP           0           5  stays unstable
         4  P → H   HPPH           1           1  becomes stable

      Of 4 changes: 1 becomes stable, 3 stay unstable.

      Bead 4 changed
      HPPH
      RUL
      ●4───○3
      :    │
      ●1───○2

      ● sticky (H)   ○ plain (P)   ── bond   ·· contact
      """,
  )
}

test "mutate draws nothing if nothing is stable" with scenarios {
  expect_output(
    "mutate HPH",
    """
      HPH isn't stable: 2 folds tie for best, with 0 contacts.

      Bead  Change  Mutant  Contacts  Best folds  Effect
         1  H → P   PPH            0           2  stays unstable
         2  P → H   HHH            0           2  stays unstable
         3  H → P   HPP            0           2  stays unstable

      Of 3 changes: 3 stay unstable.
      """,
  )
}
