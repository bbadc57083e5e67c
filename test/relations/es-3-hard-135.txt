Elena es la tía de Amara.
Emil es el abuelo de Amara.
Isaac es el tío de Amara.
Kofi es el primo de Amara.
Lucy es la abuela de Amara.
Mabel es la madre de Amara.
Noah es el padre de Amara.
Simon es el tío de Amara.
Sofia es la prima de Amara.
Tess es la hermana de Amara.
Zoe es la tía de Amara.

Amara es la sobrina de Elena.
Emil es el padre de Elena.
Isaac es el hermano de Elena.
Kofi es el sobrino de Elena.
Lucy es la madre de Elena.
Mabel es la hermana de Elena.
Noah es el cuñado de Elena.
Simon es el esposo de Elena.
Sofia es la hija de Elena.
Tess es la sobrina de Elena.
Zoe es la cuñada de Elena.

Amara es la nieta de Emil.
Elena es la hija de Emil.
Isaac es el hijo de Emil.
Kofi es el nieto de Emil.
Lucy es la esposa de Emil.
Mabel es la hija de Emil.
Noah es el yerno de Emil.
Simon es el yerno de Emil.
Sofia es la nieta de Emil.
Tess es la nieta de Emil.
Zoe es la nuera de Emil.

Amara es la sobrina de Isaac.
Elena es la hermana de Isaac.
Emil es el padre de Isaac.
Kofi es el hijo de Isaac.
Lucy es la madre de Isaac.
Mabel es la hermana de Isaac.
Noah es el cuñado de Isaac.
Simon es el cuñado de Isaac.
Sofia es la sobrina de Isaac.
Tess es la sobrina de Isaac.
Zoe es la esposa de Isaac.

Amara es la prima de Kofi.
Elena es la tía de Kofi.
Emil es el abuelo de Kofi.
Isaac es el padre de Kofi.
Lucy es la abuela de Kofi.
Mabel es la tía de Kofi.
Noah es el tío de Kofi.
Simon es el tío de Kofi.
Sofia es la prima de Kofi.
Tess es la prima de Kofi.
Zoe es la madre de Kofi.

Amara es la nieta de Lucy.
Elena es la hija de Lucy.
Emil es el esposo de Lucy.
Isaac es el hijo de Lucy.
Kofi es el nieto de Lucy.
Mabel es la hija de Lucy.
Noah es el yerno de Lucy.
Simon es el yerno de Lucy.
Sofia es la nieta de Lucy.
Tess es la nieta de Lucy.
Zoe es la nuera de Lucy.

Amara es la hija de Mabel.
Elena es la hermana de Mabel.
Emil es el padre de Mabel.
Isaac es el hermano de Mabel.
Kofi es el sobrino de Mabel.
Lucy es la madre de Mabel.
Noah es el esposo de Mabel.
Simon es el cuñado de Mabel.
Sofia es la sobrina de Mabel.
Tess es la hija de Mabel.
Zoe es la cuñada de Mabel.

Amara es la hija de Noah.
Elena es la cuñada de Noah.
Emil es el suegro de Noah.
Isaac es el cuñado de Noah.
Kofi es el sobrino de Noah.
Lucy es la suegra de Noah.
Mabel es la esposa de Noah.
Simon es el esposo de la cuñada de Noah.
Sofia es la sobrina de Noah.
Tess es la hija de Noah.
Zoe es la esposa del cuñado de Noah.

Amara es la sobrina de Simon.
Elena es la esposa de Simon.
Emil es el suegro de Simon.
Isaac es el cuñado de Simon.
Kofi es el sobrino de Simon.
Lucy es la suegra de Simon.
Mabel es la cuñada de Simon.
Noah es el esposo de la cuñada de Simon.
Sofia es la hija de Simon.
Tess es la sobrina de Simon.
Zoe es la esposa del cuñado de Simon.

Amara es la prima de Sofia.
Elena es la madre de Sofia.
Emil es el abuelo de Sofia.
Isaac es el tío de Sofia.
Kofi es el primo de Sofia.
Lucy es la abuela de Sofia.
Mabel es la tía de Sofia.
Noah es el tío de Sofia.
Simon es el padre de Sofia.
Tess es la prima de Sofia.
Zoe es la tía de Sofia.

Amara es la hermana de Tess.
Elena es la tía de Tess.
Emil es el abuelo de Tess.
Isaac es el tío de Tess.
Kofi es el primo de Tess.
Lucy es la abuela de Tess.
Mabel es la madre de Tess.
Noah es el padre de Tess.
Simon es el tío de Tess.
Sofia es la prima de Tess.
Zoe es la tía de Tess.

Amara es la sobrina de Zoe.
Elena es la cuñada de Zoe.
Emil es el suegro de Zoe.
Isaac es el esposo de Zoe.
Kofi es el hijo de Zoe.
Lucy es la suegra de Zoe.
Mabel es la cuñada de Zoe.
Noah es el esposo de la cuñada de Zoe.
Simon es el esposo de la cuñada de Zoe.
Sofia es la sobrina de Zoe.
Tess es la sobrina de Zoe.
