// A compiled description.

import ./layout { Layout }

pub data Scheme { name: Text, layout: Layout }
