# cable-review

Checks a proposed undersea cable route against existing cables and anchorages.
