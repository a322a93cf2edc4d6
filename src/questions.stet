// What a patron knows when she comes to the desk.
import ./calendar { Issue }
import ./town { Address, Firm }

// A shop was trading at this address in this week.
pub data Sighting { firm: Firm, address: Address, last_seen: Issue }
