>rice
ATGGCTTCCTCTGTGATGGCCAAG
>maize
ATGGCGCCCACCGTGATGGCCAAG
>cress
ATGGCTTCCTCTATGTCTCTCGCTAAATAA
>tomato
ATGGCTTCTTCAGTNATGAAG
>moss
ATGGCCTCCGCATTCGTCATGGCCAAG
