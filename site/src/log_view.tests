// No mutation writes these kinds of entry any more, so no scene can show one.
expect describe(:handed_over("Iain"), none) == "Handed over to Iain"
expect describe(:asked(:phone), none) == "Asked by phone"
