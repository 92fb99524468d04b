# Twin Fish Feeders
Two copies of this controller feed a fish farm's tanks. One leads, and the other takes over when it dies.
