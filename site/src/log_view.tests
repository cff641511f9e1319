// No mutation writes this kind of entry any more, so no scene can show one.
expect describe(:handed_over("Iain")) == "Handed over to Iain"
