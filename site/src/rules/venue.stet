// The page's tabs.
import json { Json }
import ./walls { Level }

pub type Venue = night(Level) | mine | friends
Venue is Json
