// Plans of houses that several tests use.
import ./jobs { Job }

// This is what a newcomer should find. It isn't taken from the page, which the tests check by it.
pub const show_home = "k1Bl-p1Cl-b1Dr-b2Bl-w2Cr"

pub const full_house = "p1Al-b1Bl-k1Cl-w1Dr-b1Er-w2Al-b2Br-w2Cl-p2Dl-k2Er-"
  + "b3Al-k3Bl-b3Cl-w3Dl-p3El-w4Al-w4Br-k4Cl-b4Dl-w4El"

// It has every doorway, so a bathroom upstairs gets a warning in each of the middle columns.
pub const unplumbed_house = "p1Al-b1Br-p1Cr-b1Dl-p1El-b2Al-p2Bl-b2Cl-p2Dr-b2Er-"
  + "p3Ar-b3Br-p3Cl-b3Dl-p3El-b4Ar-p4Br-b4Cr-p4Dl-b4El"

// Its kitchen can't drain until a room on 2B gives it a wall, so it has the longest quotes.
pub const stranded_kitchen = "p1Al-p1Bl-p1Cl-p1Dl-p1El-p2Cl-k3Cl"

pub const grand_hotel = solution(:hotel)

// A plan that finishes the commission.
pub table solution(job: Job) -> Str {
  :cottage   => "p1Cl-w2Cl-k1Br-b2Br"
  :townhouse => "k1Dl-w2Dr-p1El-w3Dr-b2Er-b3Er"
  :bakery    => "b1Cl-p1Bl-w2Cr-b1Dr-p1Al-p1Er-k2Dl-k2Br"
  :towers    => "b1Cl-b1Br-p2Br-w3Bl-k1Dr-b2Cr-b2Dl-w3Dl"
  :lodgings  => "p1Cl-b1Ar-b1Br-b2Cl-b2Ar-b2Bl-w3Cl-w3Br-k3Ar"
  :hotel     => "p1Cr-p2Cl-b1Dl-w2Dr-b3Cl-k4Cr-w3Dr-b1Bl-k1El-p2Br-w2El-b3Bl-b1Ar-b2Ar"
  else       => ""
}
