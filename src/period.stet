// The periods that a series has values for.
import json { Json }
import sql { Row }

pub table Frequency | per_year: Int {
  annual            | 1
  quarterly         | 4
  monthly           | 12
}

pub Frequency is Json
pub Frequency is Row
