// A row of the table, and the words that claims use for lists of rows.

import ./key { Key }
import ./tally { Tally }

pub data Row { key: Key, tally: Tally }
