// The pour that a first visit shows. Its bronzes run at about 9.45 times their wax. It has a pair
// of hands, a head that's still on its neck, a short wing, a lost antler and a bit of scrap.
import ./job { Job }
import ./paste/sheet { Sheet }

const wax_text = """
  Dancer:
  D1, Head, 212 g
  D2, Left hand, 38 g
  D3, Right hand, 38.5 g
  D4, Torso, 640 g
  D5, Left arm, 128 g
  D6, Right arm, 134 g
  D7, Skirt, 905 g, hem patched
  D8, Left leg, 310 g
  D9, Right leg, 322 g

  Grey Heron:
  H1 Head 88
  H2 Neck 165
  H3 Body 760
  H4 Left wing 410 thin at the tips
  H5 Right wing 402
  H6 Left leg 61
  H7 Right leg 60
  H8 Rock base 1,020

  Young Stag:
  S1; Head; 250g
  S2; Left antler; 152g
  S3; Right antler; 156g
  S4; Body; 1.45 kg
  S5; Forelegs; 275g
  S6; Hind legs; 500g

  Tide Urn:
  U1, Lip, 180
  U2, Shoulder, 560
  U3, Belly, 1320
  U4, Foot, 365
  """

const bench_text = """
  #1 U3 12.44 kg
  #2 d-1 2,010
  #3 no mark 6,020 shell still in the folds
  #4 H5 3810
  #5 S? 13.62 kg
  #6 D6 1259
  #7 - 361 a hand
  #8 H2 2510 awkward, two lumps
  #9 u1 1712
  #10 ?7 8.61 kg
  #11 S1 2375
  #12 - 571
  #13 H4 3020 feather tips look soft
  #14 D8 2915
  #15 illegible 9.59 kg
  #16 U4 3430
  #17 - 365 the other hand
  #18 S2 1448
  #19 D5 1222
  #20 H3 7.15 kg
  #21 - 2615 mark ground off
  #22 D? 3070
  #23 - 142 found in the sand
  #24 H6 569
  #25 U2 5.31 kg
  #26 S6 4690
  """

pub fn is_sample(job: Job) -> Bool { job.wax_sheet.text == wax_text }

pub fn sample_job() -> Job {
  Job {}.with_lists(Sheet { text: wax_text }, Sheet { text: bench_text })
}
