// What's known about a site, apart from its antennas.
import ./antenna { Name }
import ./tower { Tower }

pub data Site { name: Name, tower: Tower }
