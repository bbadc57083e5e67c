Diego es el nieto de Arthur.
Emil es el yerno de Arthur.
Esme es la nieta de Arthur.
Grace es la hija de Arthur.
Luis es el nieto de Arthur.
Max es el yerno de Arthur.
Nora es la esposa de Arthur.
Olive es la hija de Arthur.
Ruth es la nieta de Arthur.

Arthur es el abuelo de Diego.
Emil es el tío de Diego.
Esme es la prima de Diego.
Grace es la tía de Diego.
Luis es el hermano de Diego.
Max es el padre de Diego.
Nora es la abuela de Diego.
Olive es la madre de Diego.
Ruth es la hermana de Diego.

Arthur es el suegro de Emil.
Diego es el sobrino de Emil.
Esme es la hija de Emil.
Grace es la esposa de Emil.
Luis es el sobrino de Emil.
Max es el esposo de la cuñada de Emil.
Nora es la suegra de Emil.
Olive es la cuñada de Emil.
Ruth es la sobrina de Emil.

Arthur es el abuelo de Esme.
Diego es el primo de Esme.
Emil es el padre de Esme.
Grace es la madre de Esme.
Luis es el primo de Esme.
Max es el tío de Esme.
Nora es la abuela de Esme.
Olive es la tía de Esme.
Ruth es la prima de Esme.

Arthur es el padre de Grace.
Diego es el sobrino de Grace.
Emil es el esposo de Grace.
Esme es la hija de Grace.
Luis es el sobrino de Grace.
Max es el cuñado de Grace.
Nora es la madre de Grace.
Olive es la hermana de Grace.
Ruth es la sobrina de Grace.

Arthur es el abuelo de Luis.
Diego es el hermano de Luis.
Emil es el tío de Luis.
Esme es la prima de Luis.
Grace es la tía de Luis.
Max es el padre de Luis.
Nora es la abuela de Luis.
Olive es la madre de Luis.
Ruth es la hermana de Luis.

Arthur es el suegro de Max.
Diego es el hijo de Max.
Emil es el esposo de la cuñada de Max.
Esme es la sobrina de Max.
Grace es la cuñada de Max.
Luis es el hijo de Max.
Nora es la suegra de Max.
Olive es la esposa de Max.
Ruth es la hija de Max.

Arthur es el esposo de Nora.
Diego es el nieto de Nora.
Emil es el yerno de Nora.
Esme es la nieta de Nora.
Grace es la hija de Nora.
Luis es el nieto de Nora.
Max es el yerno de Nora.
Olive es la hija de Nora.
Ruth es la nieta de Nora.

Arthur es el padre de Olive.
Diego es el hijo de Olive.
Emil es el cuñado de Olive.
Esme es la sobrina de Olive.
Grace es la hermana de Olive.
Luis es el hijo de Olive.
Max es el esposo de Olive.
Nora es la madre de Olive.
Ruth es la hija de Olive.

Arthur es el abuelo de Ruth.
Diego es el hermano de Ruth.
Emil es el tío de Ruth.
Esme es la prima de Ruth.
Grace es la tía de Ruth.
Luis es el hermano de Ruth.
Max es el padre de Ruth.
Nora es la abuela de Ruth.
Olive es la madre de Ruth.
