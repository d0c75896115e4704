// Puts a second recorder's track on the first one's clock.
