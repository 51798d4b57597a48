// The quantities of a titration. They're exact decimals, so a rule that's proved about one holds
// for the digits that are reported. The ranges are far wider than any titrator's.

pub type Milliliters = Decimal(6)
pub type Volume = Milliliters where 0 <= it <= 10_000
pub type Spacing = Milliliters where 0 < it <= 10_000

pub type PhUnits = Decimal(4)
pub type Ph = PhUnits where -20 <= it <= 20

pub type MolesPerLiter = Decimal(6)
pub type Concentration = MolesPerLiter where 0 < it <= 100

pub type Millimoles = Decimal(9)

pub type MolesPerMole = Decimal(6)
pub type Ratio = MolesPerMole where 0.1 <= it <= 100

pub type SampleVolume = Milliliters where 0.01 <= it <= 10_000

pub type GramsPerMole = Decimal(6)
pub type MolarMass = GramsPerMole where 1 <= it <= 10_000

pub type Grams = Decimal(6)
pub type SampleMass = Grams where 0.0001 <= it <= 10_000

pub type Molarity = Decimal(9)  // The analyte's, in mol/L.
pub type Milligrams = Decimal(6)
pub type Percent = Decimal(4)
