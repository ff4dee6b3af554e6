// Finds what may mislead a parent, where only a person who has the ruling can say what's right.
must only panic explicitly

import json { Json }
import time { Date }

// The new order of this date sets the support on a day when the child is supported, but doesn't
// cover the child.
pub data ChildLeftOut { from: Date, child: Text }

pub type Warning = child_left_out(ChildLeftOut)

pub Warning is Json { tag = :member("kind") }
