// Interim readings, which cut an apartment's billing period into stretches.
import json { Json }
import sql { Row }
import time { Date }
import ./estimates { Reading }

// `units` is the use from the start of the billing period to the end of `day`.
pub data Interim is Json, Row { day: Date, units: Reading }
