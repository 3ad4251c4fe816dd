# campbits

Packs a campground's calendar for a season into one bit per site per night, and unpacks it again.
