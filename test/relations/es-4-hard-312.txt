Ben es el sobrino nieto de Arthur.
Bruno es el hermano de Arthur.
Carmen es la esposa de Arthur.
Daisy es la cuñada de Arthur.
Elena es la sobrina nieta de Arthur.
Emil es el hermano de Arthur.
Fatima es la nuera del hermano de Arthur.
Hugo es el sobrino de Arthur.
Jade es la madre de Arthur.
Marco es el sobrino de Arthur.
Max es el padre de Arthur.
Noah es el sobrino de Arthur.
Omar es el hijo de Arthur.
Uma es la cuñada de Arthur.
Vera es la cuñada de Arthur.
Yusuf es el hermano de Arthur.

Arthur es el tío abuelo de Ben.
Bruno es el abuelo de Ben.
Carmen es la tía abuela de Ben.
Daisy es la tía abuela de Ben.
Elena es la hermana de Ben.
Emil es el tío abuelo de Ben.
Fatima es la madre de Ben.
Hugo es el primo del padre de Ben.
Jade es la bisabuela de Ben.
Marco es el primo del padre de Ben.
Max es el bisabuelo de Ben.
Noah es el padre de Ben.
Omar es el primo del padre de Ben.
Uma es la abuela de Ben.
Vera es la tía abuela de Ben.
Yusuf es el tío abuelo de Ben.

Arthur es el hermano de Bruno.
Ben es el nieto de Bruno.
Carmen es la cuñada de Bruno.
Daisy es la cuñada de Bruno.
Elena es la nieta de Bruno.
Emil es el hermano de Bruno.
Fatima es la nuera de Bruno.
Hugo es el sobrino de Bruno.
Jade es la madre de Bruno.
Marco es el sobrino de Bruno.
Max es el padre de Bruno.
Noah es el hijo de Bruno.
Omar es el sobrino de Bruno.
Uma es la esposa de Bruno.
Vera es la cuñada de Bruno.
Yusuf es el hermano de Bruno.

Arthur es el esposo de Carmen.
Ben es el sobrino nieto de Carmen.
Bruno es el cuñado de Carmen.
Daisy es la esposa del cuñado de Carmen.
Elena es la sobrina nieta de Carmen.
Emil es el cuñado de Carmen.
Fatima es la esposa del sobrino de Carmen.
Hugo es el sobrino de Carmen.
Jade es la suegra de Carmen.
Marco es el sobrino de Carmen.
Max es el suegro de Carmen.
Noah es el sobrino de Carmen.
Omar es el hijo de Carmen.
Uma es la esposa del cuñado de Carmen.
Vera es la esposa del cuñado de Carmen.
Yusuf es el cuñado de Carmen.

Arthur es el cuñado de Daisy.
Ben es el sobrino nieto de Daisy.
Bruno es el cuñado de Daisy.
Carmen es la esposa del cuñado de Daisy.
Elena es la sobrina nieta de Daisy.
Emil es el esposo de Daisy.
Fatima es la esposa del sobrino de Daisy.
Hugo es el sobrino de Daisy.
Jade es la suegra de Daisy.
Marco es el hijo de Daisy.
Max es el suegro de Daisy.
Noah es el sobrino de Daisy.
Omar es el sobrino de Daisy.
Uma es la esposa del cuñado de Daisy.
Vera es la esposa del cuñado de Daisy.
Yusuf es el cuñado de Daisy.

Arthur es el tío abuelo de Elena.
Ben es el hermano de Elena.
Bruno es el abuelo de Elena.
Carmen es la tía abuela de Elena.
Daisy es la tía abuela de Elena.
Emil es el tío abuelo de Elena.
Fatima es la madre de Elena.
Hugo es el primo del padre de Elena.
Jade es la bisabuela de Elena.
Marco es el primo del padre de Elena.
Max es el bisabuelo de Elena.
Noah es el padre de Elena.
Omar es el primo del padre de Elena.
Uma es la abuela de Elena.
Vera es la tía abuela de Elena.
Yusuf es el tío abuelo de Elena.

Arthur es el hermano de Emil.
Ben es el sobrino nieto de Emil.
Bruno es el hermano de Emil.
Carmen es la cuñada de Emil.
Daisy es la esposa de Emil.
Elena es la sobrina nieta de Emil.
Fatima es la nuera del hermano de Emil.
Hugo es el sobrino de Emil.
Jade es la madre de Emil.
Marco es el hijo de Emil.
Max es el padre de Emil.
Noah es el sobrino de Emil.
Omar es el sobrino de Emil.
Uma es la cuñada de Emil.
Vera es la cuñada de Emil.
Yusuf es el hermano de Emil.

Arthur es el hermano del suegro de Fatima.
Ben es el hijo de Fatima.
Bruno es el suegro de Fatima.
Carmen es la tía del esposo de Fatima.
Daisy es la tía del esposo de Fatima.
Elena es la hija de Fatima.
Emil es el hermano del suegro de Fatima.
Hugo es el primo del esposo de Fatima.
Jade es la abuela del esposo de Fatima.
Marco es el primo del esposo de Fatima.
Max es el abuelo del esposo de Fatima.
Noah es el esposo de Fatima.
Omar es el primo del esposo de Fatima.
Uma es la suegra de Fatima.
Vera es la tía del esposo de Fatima.
Yusuf es el hermano del suegro de Fatima.

Arthur es el tío de Hugo.
Ben es el hijo del primo de Hugo.
Bruno es el tío de Hugo.
Carmen es la tía de Hugo.
Daisy es la tía de Hugo.
Elena es la hija del primo de Hugo.
Emil es el tío de Hugo.
Fatima es la esposa del primo de Hugo.
Jade es la abuela de Hugo.
Marco es el primo de Hugo.
Max es el abuelo de Hugo.
Noah es el primo de Hugo.
Omar es el primo de Hugo.
Uma es la tía de Hugo.
Vera es la madre de Hugo.
Yusuf es el padre de Hugo.

Arthur es el hijo de Jade.
Ben es el bisnieto de Jade.
Bruno es el hijo de Jade.
Carmen es la nuera de Jade.
Daisy es la nuera de Jade.
Elena es la bisnieta de Jade.
Emil es el hijo de Jade.
Fatima es la esposa del nieto de Jade.
Hugo es el nieto de Jade.
Marco es el nieto de Jade.
Max es el esposo de Jade.
Noah es el nieto de Jade.
Omar es el nieto de Jade.
Uma es la nuera de Jade.
Vera es la nuera de Jade.
Yusuf es el hijo de Jade.

Arthur es el tío de Marco.
Ben es el hijo del primo de Marco.
Bruno es el tío de Marco.
Carmen es la tía de Marco.
Daisy es la madre de Marco.
Elena es la hija del primo de Marco.
Emil es el padre de Marco.
Fatima es la esposa del primo de Marco.
Hugo es el primo de Marco.
Jade es la abuela de Marco.
Max es el abuelo de Marco.
Noah es el primo de Marco.
Omar es el primo de Marco.
Uma es la tía de Marco.
Vera es la tía de Marco.
Yusuf es el tío de Marco.

Arthur es el hijo de Max.
Ben es el bisnieto de Max.
Bruno es el hijo de Max.
Carmen es la nuera de Max.
Daisy es la nuera de Max.
Elena es la bisnieta de Max.
Emil es el hijo de Max.
Fatima es la esposa del nieto de Max.
Hugo es el nieto de Max.
Jade es la esposa de Max.
Marco es el nieto de Max.
Noah es el nieto de Max.
Omar es el nieto de Max.
Uma es la nuera de Max.
Vera es la nuera de Max.
Yusuf es el hijo de Max.

Arthur es el tío de Noah.
Ben es el hijo de Noah.
Bruno es el padre de Noah.
Carmen es la tía de Noah.
Daisy es la tía de Noah.
Elena es la hija de Noah.
Emil es el tío de Noah.
Fatima es la esposa de Noah.
Hugo es el primo de Noah.
Jade es la abuela de Noah.
Marco es el primo de Noah.
Max es el abuelo de Noah.
Omar es el primo de Noah.
Uma es la madre de Noah.
Vera es la tía de Noah.
Yusuf es el tío de Noah.

Arthur es el padre de Omar.
Ben es el hijo del primo de Omar.
Bruno es el tío de Omar.
Carmen es la madre de Omar.
Daisy es la tía de Omar.
Elena es la hija del primo de Omar.
Emil es el tío de Omar.
Fatima es la esposa del primo de Omar.
Hugo es el primo de Omar.
Jade es la abuela de Omar.
Marco es el primo de Omar.
Max es el abuelo de Omar.
Noah es el primo de Omar.
Uma es la tía de Omar.
Vera es la tía de Omar.
Yusuf es el tío de Omar.

Arthur es el cuñado de Uma.
Ben es el nieto de Uma.
Bruno es el esposo de Uma.
Carmen es la esposa del cuñado de Uma.
Daisy es la esposa del cuñado de Uma.
Elena es la nieta de Uma.
Emil es el cuñado de Uma.
Fatima es la nuera de Uma.
Hugo es el sobrino de Uma.
Jade es la suegra de Uma.
Marco es el sobrino de Uma.
Max es el suegro de Uma.
Noah es el hijo de Uma.
Omar es el sobrino de Uma.
Vera es la esposa del cuñado de Uma.
Yusuf es el cuñado de Uma.

Arthur es el cuñado de Vera.
Ben es el sobrino nieto de Vera.
Bruno es el cuñado de Vera.
Carmen es la esposa del cuñado de Vera.
Daisy es la esposa del cuñado de Vera.
Elena es la sobrina nieta de Vera.
Emil es el cuñado de Vera.
Fatima es la esposa del sobrino de Vera.
Hugo es el hijo de Vera.
Jade es la suegra de Vera.
Marco es el sobrino de Vera.
Max es el suegro de Vera.
Noah es el sobrino de Vera.
Omar es el sobrino de Vera.
Uma es la esposa del cuñado de Vera.
Yusuf es el esposo de Vera.

Arthur es el hermano de Yusuf.
Ben es el sobrino nieto de Yusuf.
Bruno es el hermano de Yusuf.
Carmen es la cuñada de Yusuf.
Daisy es la cuñada de Yusuf.
Elena es la sobrina nieta de Yusuf.
Emil es el hermano de Yusuf.
Fatima es la nuera del hermano de Yusuf.
Hugo es el hijo de Yusuf.
Jade es la madre de Yusuf.
Marco es el sobrino de Yusuf.
Max es el padre de Yusuf.
Noah es el sobrino de Yusuf.
Omar es el sobrino de Yusuf.
Uma es la cuñada de Yusuf.
Vera es la esposa de Yusuf.
