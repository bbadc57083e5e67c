Juan es el nieto de Raúl.
Íñigo es el yerno de Raúl.
Esme es la nieta de Raúl.
Grace es la hija de Raúl.
Al es el nieto de Raúl.
Pedro es el yerno de Raúl.
Nora es la esposa de Raúl.
Olive es la hija de Raúl.
Ruth es la nieta de Raúl.

Raúl es el abuelo de Juan.
Íñigo es el tío de Juan.
Esme es la prima de Juan.
Grace es la tía de Juan.
Al es el hermano de Juan.
Pedro es el padre de Juan.
Nora es la abuela de Juan.
Olive es la madre de Juan.
Ruth es la hermana de Juan.

Raúl es el suegro de Íñigo.
Juan es el sobrino de Íñigo.
Esme es la hija de Íñigo.
Grace es la esposa de Íñigo.
Al es el sobrino de Íñigo.
Pedro es el esposo de la cuñada de Íñigo.
Nora es la suegra de Íñigo.
Olive es la cuñada de Íñigo.
Ruth es la sobrina de Íñigo.

Raúl es el abuelo de Esme.
Juan es el primo de Esme.
Íñigo es el padre de Esme.
Grace es la madre de Esme.
Al es el primo de Esme.
Pedro es el tío de Esme.
Nora es la abuela de Esme.
Olive es la tía de Esme.
Ruth es la prima de Esme.

Raúl es el padre de Grace.
Juan es el sobrino de Grace.
Íñigo es el esposo de Grace.
Esme es la hija de Grace.
Al es el sobrino de Grace.
Pedro es el cuñado de Grace.
Nora es la madre de Grace.
Olive es la hermana de Grace.
Ruth es la sobrina de Grace.

Raúl es el abuelo de Al.
Juan es el hermano de Al.
Íñigo es el tío de Al.
Esme es la prima de Al.
Grace es la tía de Al.
Pedro es el padre de Al.
Nora es la abuela de Al.
Olive es la madre de Al.
Ruth es la hermana de Al.

Raúl es el suegro de Pedro.
Juan es el hijo de Pedro.
Íñigo es el esposo de la cuñada de Pedro.
Esme es la sobrina de Pedro.
Grace es la cuñada de Pedro.
Al es el hijo de Pedro.
Nora es la suegra de Pedro.
Olive es la esposa de Pedro.
Ruth es la hija de Pedro.

Raúl es el esposo de Nora.
Juan es el nieto de Nora.
Íñigo es el yerno de Nora.
Esme es la nieta de Nora.
Grace es la hija de Nora.
Al es el nieto de Nora.
Pedro es el yerno de Nora.
Olive es la hija de Nora.
Ruth es la nieta de Nora.

Raúl es el padre de Olive.
Juan es el hijo de Olive.
Íñigo es el cuñado de Olive.
Esme es la sobrina de Olive.
Grace es la hermana de Olive.
Al es el hijo de Olive.
Pedro es el esposo de Olive.
Nora es la madre de Olive.
Ruth es la hija de Olive.

Raúl es el abuelo de Ruth.
Juan es el hermano de Ruth.
Íñigo es el tío de Ruth.
Esme es la prima de Ruth.
Grace es la tía de Ruth.
Al es el hermano de Ruth.
Pedro es el padre de Ruth.
Nora es la abuela de Ruth.
Olive es la madre de Ruth.
