// Spots a word beside a name that suited the old name, and doesn't suit the new one.
